// The palace clock, and when it waits for the player.
import test_tabs { BrowserTab, css, wait }
import ./playing { open_game, wait_for_race_minute, wait_for_result, watch_until_tea }

with test_tabs

fn time_told(tab: BrowserTab) -> Text { tab.name_of(css(".clock")) }

test "the clock runs from one o'clock, through the preview and on through the race" {
  tab = open_game()
  expect time_told(tab) == "The time is 1:00"
  watch_until_tea(tab)
  expect time_told(tab) == "The time is 1:27"
  tab.click("Join Tancred’s line")
  wait_for_race_minute(tab, 32)
  expect time_told(tab) == "The time is 1:59"
  wait_for_race_minute(tab, 33)
  expect time_told(tab) == "The time is 2:00"
  wait_for_result()
  expect time_told(tab) == "The time is 2:29"
}

test "the clerks wait while the tab is hidden" {
  tab = open_game()
  tab.click("Start watching")
  tab.hide()
  wait(1m)
  tab.show()
  expect tab.is_visible("Watch the clerks")
  wait(15s)
  expect tab.is_visible("Tea break. Pick your line!")
}

test "the clerks wait while the report is open" {
  tab = open_game()
  tab.click("Start watching")
  tab.click("Report")
  expect tab.is_visible("Play 8 more afternoons to earn your title.")
  wait(1m)
  tab.click("Back to the hall")
  expect tab.is_visible("Tea in 27 min")
}
