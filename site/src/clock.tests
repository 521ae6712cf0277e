// The palace clock, and when it waits for the player.
import test_tabs { wait }
import ./playing { open_game }

with test_tabs

test "the clerks wait while the tab is hidden" {
  tab = open_game()
  tab.click("Start watching")
  tab.hide()
  wait(1m)
  tab.show()
  expect tab.is_visible("Watch the clerks")
  wait(15s)
  expect tab.is_visible("Tea break. Pick your line!")
}

test "the clerks wait while the report is open" {
  tab = open_game()
  tab.click("Start watching")
  tab.click("Report")
  expect tab.is_visible("Play 8 more afternoons to earn your title.")
  wait(1m)
  tab.click("Back to the hall")
  expect tab.is_visible("Tea in 27 min")
}
