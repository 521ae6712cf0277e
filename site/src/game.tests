import test_tabs { css, open_tab, wait }
import ./playing { open_at_tea, open_game }
import ./samples { entry_json }

with test_tabs

test "a reload in the middle of a race doesn't give a second try" {
  tab = open_at_tea()
  tab.click("Join Osric’s line")
  tab.reload()
  expect tab.is_visible("Bertram") and tab.is_visible("Start watching")
}

test "the clerks wait while the tab is hidden" {
  tab = open_game()
  tab.click("Start watching")
  tab.hide()
  wait(1m)
  tab.show()
  expect tab.is_visible("Watch the clerks")
  wait(15s)
  expect tab.is_visible("Tea break. Pick your line!")
}

test "an afternoon that's played in one tab is gone from the other" {
  first = open_at_tea()
  second = open_tab("/")
  second.click("Start watching")
  wait(16s)
  second.click("Join Maud’s line")
  wait(1s)
  expect first.is_visible("Bertram") and first.is_visible("Start watching")
  expect second.is_visible("You join Maud’s line")
}

test "the game goes on when nothing can be saved" {
  tab = open_at_tea()
  tab.set_storage_full(true)
  tab.click("Join Maud’s line")
  tab.click("Skip")
  tab.click("Next afternoon")
  expect tab.is_visible("Bertram")
}

test "a diary that can't be read gives way to a new one" {
  tab = open_tab("/")
  tab.store(:local, "diary", `{"seed":1,"entries":[{"followed":"luck"}]}`)
  tab.reload()
  expect tab.is_visible("Osric") and tab.is_visible("Start watching")
}

test "a diary with a right pick that lost time is set aside, and isn't reported" {
  tab = open_tab("/")
  sound = `{"seed":1,"entries":[` + entry_json(:moved_last, :moved_last, 30) + "]}"
  tab.store(:local, "diary", sound)
  tab.reload()
  tab.click("Report")
  expect tab.texts(css(".stats dd")) == ["1 of 1", "0 min"]

  damaged = `{"seed":1,"entries":[` + entry_json(:moved_last, :moved_last, 50) + "]}"
  tab.store(:local, "diary", damaged)
  tab.reload()
  tab.click("Report")
  expect tab.count(css(".stats dd")) == 0
  expect tab.is_visible("Play 8 more afternoons to earn your title.")

  tab.click("Back to the hall")
  tab.click("Start watching")
  wait(16s)
  tab.click("Join Maud’s line")
  expect tab.stored(:local, "diary.unread") == damaged
}
