import test_tabs { becomes_true, css, wait }
import ./playing { open_at_tea, open_game, time_to_result }

with test_tabs

test "a clerk's ledger gives the time of each petition once it's finished" {
  tab = open_game()
  expect tab.count(css(".took")) == 0
  tab.click("Start watching")
  wait(4s)
  expect tab.texts(css(".desk-2 .took")) == ["1 scroll took 3 min", "1 scroll took 3 min"]
  wait(12s)
  expect tab.texts(css(".desk-0 .took")) == ["3 scrolls took 9 min", "5 scrolls took 11 min"]
  expect tab.texts(css(".desk-1 .took")) == ["4 scrolls took 11 min", "3 scrolls took 9 min"]
}

test "every block is as wide as its minutes, on a scale that the lanes share" {
  tab = open_at_tea()
  tab.click("Join Maud’s line")
  for (tape, span) in [(".ledger", 27.0), (".trail", 62.0)] {
    minute = tab.bounding_box(css(".desk-0 {tape}")).width / span
    for (block, minutes) in [
      ("0 {tape} li:first-child .greeting", 6.0),
      ("0 {tape} li:first-child i:last-child", 1.0),
      ("1 {tape} li:last-child .greeting", 3.0),
      ("1 {tape} li:last-child i:last-child", 2.0),
    ] {
      expect (tab.bounding_box(css(".desk-{block}")).width - minutes * minute).abs() < 1.0
    }
  }
}

test "a tape hides the minutes that haven't passed" {
  tab = open_game()
  tab.click("Start watching")
  wait(4900ms)
  expect tab.is_visible("Tea in 18 min")
  expect (tab.attribute(css(".desk-0 .ledger"), "style") else "").contains("66.67%")
}

test "a trail keeps pace with the race" {
  tab = open_at_tea()
  tab.click("Join Maud’s line")
  expect tab.count(css(".trail .took")) == 0

  // Maud's line clears at minute 37, just as Tancred finishes a third petition.
  expect becomes_true(time_to_result, () => tab.is_visible("You · 1st"))
  expect tab.texts(css(".desk-2 .trail .took"))
    == ["5 scrolls took 11 min", "6 scrolls took 13 min", "6 scrolls took 13 min"]
}
