import test_tabs { css, wait }
import ./playing { open_at_tea, open_game }
import ./samples { term_of }

with test_tabs

test "the eighth afternoon leads to a report of all eight" {
  tab = open_at_tea(entries: term_of([0, 1, 0, 0, 2, 2, 0]))

  // Vasco has the fewest heads and takes 58 minutes. Hamon moved last, and takes 33.
  tab.click("Join Vasco’s line")
  tab.click("Skip")
  tab.click("Read your report")
  expect tab.is_visible("Counter of Heads")
  expect tab.texts(css(".stats dd")) == ["3 of 8", "65 min"]
  expect tab.texts(css(".followed b")) == ["5 of 8", "1 of 8", "2 of 8", "0 of 8"]
  expect tab.texts(css(".gauge p:last-child b")) == ["2 of 8", "2 of 8", "3 of 8", "1 of 8"]
  expect tab.texts(css(".over .cost")) == ["Cost you 55 min"]
  expect tab.attribute(css(".over .followed rect"), "width") == "5"
  tab.click("Back to the hall")
  expect tab.is_visible("Afternoon 9 of 16")
}

test "the clerks wait while the report is open" {
  tab = open_game()
  tab.click("Start watching")
  tab.click("Report")
  expect tab.is_visible("Play 8 more afternoons to earn your title.")
  wait(1m)
  tab.click("Back to the hall")
  expect tab.is_visible("Tea in 27 min")
}

test "starting over asks first" {
  tab = open_game(entries: term_of([0, 1]))
  tab.click("Report")
  tab.click("Start over")
  tab.click("Cancel")
  expect tab.is_visible("Afternoon 3 of 8")
  tab.click("Start over")
  tab.click("Erase")
  expect tab.is_visible("Afternoon 1 of 8") and tab.is_visible("Start watching")
}
