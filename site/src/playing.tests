// Steps for the page tests to share. By default they play the diary whose seed is 1, which begins:
//
//   Clerk    Greeting  Scroll  Heard       Waiting               Wait                   Lure
//   Osric    6         1       3 5         2 4 5 5 5 2           6×6 + 23×1 = 59        dark horse
//   Maud     3         2       4 3         1 1 1 1 1 1 2         7×3 +  8×2 = 37        fewest scrolls
//   Tancred  1         2       1 1 2 5     5 6 6 6               4×1 + 23×2 = 50        fewest heads
//   Ysolde   2         2       2 3 2 2     4 5 1 5 3 2 4         7×2 + 24×2 = 62        moved last
import json
import test_tabs { BrowserTab, becomes_true, css, open_blank_tab, open_tab, wait }
import ./diary { Diary, Entry }

// These are a little longer than any preview and any race take on the screen.
pub const time_to_tea = 16s
pub const time_to_result = 8s

pub fn wait_for_tea() { wait(time_to_tea) }

pub fn wait_for_result() { wait(time_to_result) }

pub fn wait_for_race_minute(tab: BrowserTab, minute: Int) {
  expect becomes_true(time_to_result, () => tab.texts(css(".stopwatch strong")).has("{minute} min"))
}

// Lets the other tabs hear of a save.
pub fn wait_for_other_tabs() { wait(100ms) }

// Opens a tab with this text as its saved diary, which needn't be readable.
pub fn open_on_text(saved: Str, is_touch: Bool = false) -> BrowserTab {
  tab = open_blank_tab()
  if is_touch { tab.add_touch_screen() }
  tab.store(:local, "diary", saved)
  tab.visit("/")
  tab
}

pub fn open_game(entries: List<Entry> = [], seed: u32 = 1, is_touch: Bool = false) -> BrowserTab {
  open_on_text(json.encode(Diary { seed, entries }), is_touch: is_touch)
}

pub fn open_at_tea(entries: List<Entry> = [], seed: u32 = 1, is_touch: Bool = false) -> BrowserTab {
  tab = open_game(entries: entries, seed: seed, is_touch: is_touch)
  watch_until_tea(tab)
  tab
}

pub fn open_report(entries: List<Entry>) -> BrowserTab {
  tab = open_game(entries: entries)
  tab.click("Report")
  tab
}

pub fn open_report_on_all(entries: List<Entry>) -> BrowserTab {
  tab = open_report(entries)
  tab.click("All afternoons")
  tab
}

pub fn watch_until_tea(tab: BrowserTab) {
  tab.click("Start watching")
  wait_for_tea()
}

pub fn join_line(tab: BrowserTab, desk: Int) { tab.click(css(".desk-{desk} .join")) }

pub fn join_fewest_heads(tab: BrowserTab) {
  heads = List.filled_by(4, desk => tab.count(css(".desk-{desk} .petitioner .walker:not(.gone)")))
  join_line(tab, heads.find_min_by(count => count) else never)
}

// Plays from a hall that's closed or a result, as far as the next race.
pub fn join_next(tab: BrowserTab, desk: Int) {
  tab.click(css(".actions .primary"))
  wait_for_tea()
  join_line(tab, desk)
}

// Opens the game and loses its first race. Storage is left full, and the result on show.
pub fn join_tancred_unsaved() -> BrowserTab {
  tab = open_at_tea()
  tab.set_storage_full(true)
  tab.click("Join Tancred’s line")
  tab.click("Skip")
  tab
}

// Plays the saved diary's next afternoon in another tab, which is left in its race.
pub fn join_in_new_tab(desk: Int) -> BrowserTab {
  tab = open_tab("/")
  watch_until_tea(tab)
  join_line(tab, desk)
  wait_for_other_tabs()
  tab
}

pub fn erase_in(tab: BrowserTab) {
  tab.click("Report")
  tab.click("Start over")
  tab.click("Erase")
}

pub fn erase_in_new_tab() -> BrowserTab {
  tab = open_tab("/")
  erase_in(tab)
  wait_for_other_tabs()
  tab
}

// What the report is on, its title, its two figures and its red gauges.
pub fn findings(tab: BrowserTab) -> List<Text> {
  tab.texts(css(".scope, .report h2, .stats dd, .over h3"))
}

pub fn warnings(tab: BrowserTab) -> List<Text> { tab.texts(css(".forming p")) }

// The minutes on each line's stopwatch.
pub fn waits(tab: BrowserTab) -> List<Int> {
  tab.texts(css(".stopwatch strong")).map(text => text.cut(' ').0.to_int() else never)
}

pub fn saved_diary(tab: BrowserTab) -> Diary {
  json.try_decode<Diary>(tab.stored(:local, "diary") else "") else panic("a diary is saved")
}

pub const pick_notice = "This pick couldn’t be saved on this device."
pub const erase_notice = "Start over couldn’t be saved on this device, so a reload may undo it."

pub fn speaks_of_saving(tab: BrowserTab) -> Bool { tab.screen().contains("saved") }
