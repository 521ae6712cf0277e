import random
import test_tabs { becomes_true, css, wait }
import ./playing {
  join_line, open_at_tea, open_game, time_to_result, wait_for_result, waits, watch_until_tea,
}
import ./samples { learner, term_of }

with test_tabs

test "every petitioner is drawn with their scrolls" {
  tab = open_game()
  expect tab.texts(css(".desk-0 .scroll-count")) == ["3", "5", "2", "4", "5", "5", "5", "2"]
  expect tab.count(css(".desk-0 .scroll")) == 31
}

test "the clerks work through the preview, and nobody can join until tea" {
  tab = open_game()
  expect tab.is_disabled("Join Maud’s line")
  tab.click("Start watching")
  wait(2800ms)
  expect tab.is_visible("Tea in 22 min") and not tab.is_visible("Skip")
  expect tab.attribute(css(".clock"), "aria-label") == "The time is 1:05"
  expect tab.texts(css(".speech")) == ["Good day!", "Scroll 2/4", "Scroll 1/1", "Scroll 2/2"]
  expect tab.count(css(".desk-1 .scroll")) == 13
  wait(11s)
  expect tab.is_disabled("Join Maud’s line")
  wait(1s)
  expect not tab.is_disabled("Join Maud’s line")
  expect tab.count(css(".teacup")) == 4
  expect tab.texts(css(".desk-2 .walker:not(.gone) .scroll-count")) == ["5", "6", "6", "6"]
  expect tab.attribute(css(".desk-2 .scene"), "aria-label")
    == "Scrolls carried, from the front: 5, 6, 6, 6"
}

test "ghosts join the other lines, and each arrives when its sum says" {
  tab = open_at_tea()
  tab.click("Join Tancred’s line")
  expect tab.is_visible("You join Tancred’s line")
  expect tab.count(css(".desk-2 .player")) == 1 and tab.count(css(".ghost-copy")) == 3
  expect becomes_true(time_to_result, () => tab.is_visible("Ghost · 1st"))
  expect tab.texts(css(".stopwatch strong")) == ["37 min", "37 min", "37 min", "37 min"]
  expect tab.count(css(".desk-1 .petitioner .walker:not(.gone)")) == 0

  // Tancred's first three petitions take 11, 13 and 13 minutes, so the third has just left.
  expect tab.count(css(".desk-2 .petitioner .walker:not(.gone)")) == 1
  wait(4s)
  expect tab.texts(css(".stopwatch strong")) == ["59 min", "37 min", "50 min", "62 min"]
  expect tab.texts(css(".stopwatch span"))
    == ["Ghost · 3rd", "Ghost · 1st", "You · 2nd", "Ghost · 4th"]
}

test "the preview can be watched again, and left early by Skip" {
  tab = open_at_tea()
  tab.click("Watch again")
  expect tab.is_visible("Tea in 27 min") and tab.count(css(".gone")) == 0
  tab.click("Skip")
  expect tab.count(css(".teacup")) == 4
  tab.click("Join Maud’s line")
  wait_for_result()
  expect tab.is_visible("You picked the quickest line!")
}

test "the next afternoon has new clerks, who have to be watched too" {
  tab = open_at_tea()
  tab.click("Join Maud’s line")
  expect tab.is_disabled("Next afternoon")
  tab.click("Skip")
  tab.click("Next afternoon")
  expect tab.is_visible("Watch the clerks") and tab.is_disabled("Join Bertram’s line")
}

test "the result shows each line's sum and lure, which are secret until then" {
  tab = open_at_tea()
  tab.click("Join Tancred’s line")
  expect tab.count(css(".sum, .lure")) == 0
  tab.click("Skip")
  expect tab.is_visible("A ghost beat you by 13 minutes")
  expect tab.is_visible(
    "You took the line with the fewest heads. The quickest was Maud’s, the line with the fewest scrolls."
  )
  expect tab.texts(css(".lure")) == ["Dark horse", "Fewest scrolls", "Fewest heads", "Moved last"]
  expect tab.texts(css(".desk-0 .sum span"))
    == ["6 greetings × 6 min = 36", "23 scrolls × 1 min = 23"]
  expect tab.texts(css(".desk-1 .sum span"))
    == ["7 greetings × 3 min = 21", "8 scrolls × 2 min = 16"]
  expect tab.texts(css(".desk-2 .walker:not(.gone) .scroll-count")) == ["5", "6", "6", "6"]
}

test "a click on the people in a line joins it" {
  tab = open_at_tea()
  tab.point_at(css(".desk-1"), 500.0, 50.0)
  tab.pointer_down()
  wait(80ms)
  tab.pointer_up()
  expect tab.is_visible("You join Maud’s line")
}

test "a press anywhere on a lane joins that line, with a mouse or a finger" {
  set_time_limit(120s)
  (width, is_finger) = each((1280, false), (390, true))
  var rng = random.new(width)
  tab = open_game()
  tab.resize(width, 1000)
  for desk in 0..4 {
    watch_until_tea(tab)
    lane = css(".desk-{desk}")
    box = tab.bounding_box(lane)

    // The margin keeps clear of the rounded corners.
    x = 4.0 + rng.float() * (box.width - 8.0)
    y = 4.0 + rng.float() * (box.height - 8.0)
    held = 1ms * rng.between(50, 300)
    if is_finger {
      tab.finger_down(lane, x, y)
      wait(held)
      tab.finger_up()
    } else {
      tab.point_at(lane, x, y)
      tab.pointer_down()
      wait(held)
      tab.pointer_up()
    }

    expect tab.is_visible(css(".desk-{desk}.chosen"))
    tab.reload()
  }
}

test "a line that only looks quickest in a replay can't be joined there" {
  tab = open_at_tea(seed: 13)
  expect tab.is_enabled("Join Osric’s line")

  // Osric's line, as it's now drawn, takes 55 minutes and Maud's 56. But from tea, Maud's wins.
  tab.click("Watch again")
  expect tab.is_disabled("Join Osric’s line")
}

test "the largest seed's second term begins with the hall that it always has" {
  tab = open_at_tea(entries: term_of(List.filled(8, 0)), seed: 4_294_967_295)
  expect tab.is_visible("Afternoon 9 of 16")
  expect tab.texts(css(".lane h3")) == ["Osric", "Maud", "Tancred", "Ysolde"]
  for desk, scrolls in ["2 1 4 2 5", "1 1 2 2 2", "4 4 3", "2 4 3 3"] {
    expect tab.texts(css(".desk-{desk} .walker:not(.gone) .scroll-count")).join(" ") == scrolls
  }

  tab.click("Join Osric’s line")
  wait_for_result()
  expect tab.is_visible("A ghost beat you by 20 minutes") and waits(tab) == [48, 44, 28, 40]
  expect tab.texts(css(".lure")) == ["Moved last", "Fewest scrolls", "Fewest heads", "Dark horse"]
}

test "lines that tie share a place, and the next place is skipped" {
  tab = open_at_tea(entries: learner(afternoons: 12))
  join_line(tab, 0)
  expect tab.is_visible("You join Dunstan’s line")
  wait_for_result()
  expect waits(tab) == [36, 55, 64, 55]
  expect tab.texts(css(".stopwatch span"))
    == ["You · 1st", "Ghost · 2nd", "Ghost · 4th", "Ghost · 2nd"]
}
