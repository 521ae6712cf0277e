// Steps for the page tests to share. By default they play the diary whose seed is 1, which begins:
//
//   Clerk    Greeting  Scroll  Heard       Waiting               Wait                   Lure
//   Osric    6         1       3 5         2 4 5 5 5 2           6×6 + 23×1 = 59        dark horse
//   Maud     3         2       4 3         1 1 1 1 1 1 2         7×3 +  8×2 = 37        fewest scrolls
//   Tancred  1         2       1 1 2 5     5 6 6 6               4×1 + 23×2 = 50        fewest heads
//   Ysolde   2         2       2 3 2 2     4 5 1 5 3 2 4         7×2 + 24×2 = 62        moved last
import json
import test_tabs { BrowserTab, css, open_blank_tab, open_tab, wait }
import ./diary { Diary, Entry }

pub fn open_game(entries: List<Entry> = [], seed: u32 = 1) -> BrowserTab {
  tab = open_tab("/")
  tab.store(:local, "diary", json.encode(Diary { seed, entries }))
  tab.reload()
  tab
}

pub fn open_on(text: Str) -> BrowserTab {
  tab = open_blank_tab()
  tab.store(:local, "diary", text)
  tab.visit("/")
  tab
}

pub fn open_at_tea(entries: List<Entry> = []) -> BrowserTab {
  tab = open_game(entries: entries)
  tab.click("Start watching")
  wait(16s)
  tab
}

pub fn open_report(entries: List<Entry>) -> BrowserTab {
  tab = open_game(entries: entries)
  tab.click("Report")
  tab
}

// What the report is on, its title, its two figures and its red gauges.
pub fn findings(tab: BrowserTab) -> List<Text> {
  tab.texts(css(".scope, .report h2, .stats dd, .over h3"))
}

pub fn warnings(tab: BrowserTab) -> List<Text> { tab.texts(css(".forming p")) }

pub fn join_fewest_heads(tab: BrowserTab) {
  heads = List.filled_by(4, desk => tab.count(css(".desk-{desk} .petitioner .walker:not(.gone)")))
  tab.click(css(".desk-{heads.find_min_by(count => count) else never} .join"))
}

pub fn erase_in(tab: BrowserTab) {
  tab.click("Report")
  tab.click("Start over")
  tab.click("Erase")
}

pub fn saved_diary(tab: BrowserTab) -> Diary {
  json.try_decode<Diary>(tab.stored(:local, "diary") else "") else panic("a diary is saved")
}
