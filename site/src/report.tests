// When the report opens, and the figures that it gives.
import test_tabs { css, wait }
import ./playing { join_line, open_at_tea, open_report_on_all }
import ./samples { term_of }

with test_tabs

test "the eighth afternoon leads to a report of all eight" {
  tab = open_at_tea(entries: term_of([0, 1, 0, 0, 2, 2, 0]))

  // Vasco has the fewest heads and takes 58 minutes. Hamon moved last, and takes 33.
  tab.click("Join Vasco’s line")
  tab.click("Skip")
  tab.click("Read your report")
  expect tab.is_visible("Counter of Heads")
  expect tab.texts(css(".stats dd")) == ["3 of 8", "65 min"]
  expect tab.texts(css(".followed b")) == ["5 of 8", "1 of 8", "2 of 8", "0 of 8"]
  expect tab.texts(css(".gauge p:last-child b")) == ["2 of 8", "2 of 8", "3 of 8", "1 of 8"]
  expect tab.texts(css(".over .cost")) == ["Cost you 55 min"]
  expect tab.attribute(css(".over .followed rect"), "width") == "5"
  tab.click("Back to the hall")
  expect tab.is_visible("Afternoon 9 of 16")
}

test "the second term ends with a report too" {
  tab = open_at_tea(entries: term_of(List.filled(8, 0)) + term_of(List.filled(7, 0)))
  expect tab.is_visible("Afternoon 16 of 16")
  join_line(tab, 0)
  tab.click("Skip")
  tab.click("Read your report")
  expect tab.is_visible("Counter of Heads")
}

test "the report doesn't give away a race that's still running" {
  tab = open_at_tea()
  tab.click("Join Tancred’s line")
  wait(2s)
  stopwatches = tab.texts(css(".stopwatch strong"))
  expect stopwatches == List.filled(4, "17 min")
  tab.click("Report")
  wait(1m)
  expect tab.is_visible("Play 8 more afternoons to earn your title.")
  expect tab.count(css(".stats, .gauge, table")) == 0
  tab.click("Back to the hall")
  expect tab.texts(css(".stopwatch strong")) == stopwatches

  // The race ends either by running its course or by a reload.
  if each(false, true) { tab.reload() } else { wait(6s) }
  tab.click("Report")
  expect tab.texts(css(".stats dd")) == ["0 of 1", "13 min"]
}

test "All afternoons covers every term, and each gauge has its own figures" {
  // Movement is overweighted in the first term, and heads in the second and over all.
  tab = open_report_on_all(term_of([2, 2, 1, 0, 2, 2, 3, 1]) + term_of([0, 0, 0, 0, 0, 0, 0]))
  expect tab.texts(css(".report h2")) == ["Counter of Heads"]
  expect tab.texts(css(".stats dt, .stats dd"))
    == ["Quickest line picked", "6 of 15", "Lost to your ghosts", "90 min"]
  expect tab.texts(css(".gauge h3, .cost")) == [
    "Head count", "Cost you 60 min",
    "Scroll count", "Cost you 10 min",
    "Latest movement", "Cost you 20 min",
    "None of the three", "Cost you 0 min",
  ]
  expect tab.texts(css(".followed b")) == ["8 of 15", "2 of 15", "4 of 15", "1 of 15"]
  expect tab.texts(css(".gauge p:last-child b")) == ["4 of 15", "4 of 15", "4 of 15", "3 of 15"]
  expect tab.texts(css(".over h3")) == ["Head count"]
  expect tab.texts(css(".over p span")) == ["You followed it", "It was quickest"]
  expect tab.attribute(css(".over .followed svg"), "viewBox") == "0 0 15 1"
}
