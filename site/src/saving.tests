// Play while the browser's storage is full, and after there's room again.
import test_tabs { BrowserTab, css, open_tab, wait }
import ./playing { erase_in, findings, open_at_tea, saved_diary }

with test_tabs

// Storage is left full, and the result on show.
fn join_tancred_unsaved() -> BrowserTab {
  tab = open_at_tea()
  tab.set_storage_full(true)
  tab.click("Join Tancred’s line")
  tab.click("Skip")
  tab
}

// Plays from a hall that's closed or a result, as far as the next race.
fn join_next(tab: BrowserTab, desk: Int) {
  tab.click(css(".actions .primary"))
  wait(16s)
  tab.click(css(".desk-{desk} .join"))
}

fn join_maud_in_new_tab() -> BrowserTab {
  tab = open_tab("/")
  join_next(tab, 1)
  wait(100ms)
  tab
}

test "a term is saved once there's room, whether or not another tab has saved meanwhile" {
  set_time_limit(120s)
  (has_other_tab, right, lost) = each((true, "3 of 8", "100 min"), (false, "2 of 8", "113 min"))
  tab = join_tancred_unsaved()
  tab.set_storage_full(false)
  if has_other_tab { join_maud_in_new_tab().close() }
  for _ in 2..=8 {
    join_next(tab, 0)
    tab.click("Skip")
  }

  tab.click("Read your report")
  expect findings(tab) == ["Term 1", "Wanderer of the Hall", right, lost]
  tab.reload()
  expect tab.is_visible("Afternoon 9 of 16")
  tab.click("Report")
  expect findings(tab) == ["Term 1", "Wanderer of the Hall", right, lost]
}

test "unsaved picks go when another tab saves, even one whose race is still running" {
  tab = join_tancred_unsaved()
  join_next(tab, 0)
  tab.click("Skip")
  join_next(tab, 0)
  if each(true, false) { tab.click("Skip") }
  tab.click("Report")
  tab.set_storage_full(false)
  _ = join_maud_in_new_tab()
  expect findings(tab)[2..] == ["1 of 1", "0 min"]
  tab.click("Back to the hall")
  expect tab.is_visible("Afternoon 2 of 8") and tab.is_visible("Start watching")
}

test "a tab with an unsaved pick follows another tab's Start over, and saves in the new diary" {
  tab = join_tancred_unsaved()
  tab.set_storage_full(false)
  other = join_maud_in_new_tab()
  erase_in(other)
  wait(100ms)
  expect tab.is_visible("Afternoon 1 of 8") and tab.texts(css(".lane")) == other.texts(css(".lane"))
  tab.click("Report")
  expect tab.is_visible("Play 8 more afternoons to earn your title.")
  tab.click("Back to the hall")
  join_next(tab, 2)
  tab.reload()
  expect tab.is_visible("Afternoon 2 of 8") and saved_diary(tab).seed != 1
}
