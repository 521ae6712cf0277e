// A practice's score, and a practice as it's played on the page.
import test_tabs { BrowserTab, css, wait }
import ./playing {
  erase_in_new_tab, findings, join_fewest_heads, join_in_new_tab, join_line, open_at_tea,
  open_report, saved_diary, wait_for_result, wait_for_tea, waits,
}
import ./samples { desk_in, learner }

test "a score counts each hall once, and blames the practiced kind only when it was taken and lost" (
  seed: u64,
  practiced: Lure,
  taken: (Lure, Lure, Lure, Lure),
) {
  var practice = Practice(seed, practiced)
  var expected = Score { right: 0, minutes_lost: 0, misled: 0 }
  for round, lure in [taken.0, taken.1, taken.2, taken.3] {
    hall = deal_practice(seed, practiced)[round]
    expect practice.hall() == hall
    desk = desk_in(hall, lure)
    lost = hall.lines[desk].wait() - (hall.lines.map(line => line.wait()).min() else never)
    expected.minutes_lost += lost
    if lost == 0 { expected.right += 1 } else if lure == practiced { expected.misled += 1 }
    expect practice.score(desk) == expected
    expect practice.move_on(desk) == (round < 3)
  }
}

data HallResult { queues: List<Text>, place: Text, winner: Text, lost: Int }

// Plays a practice that has begun, up to its fourth result.
fn count_heads_in_practice(tab: BrowserTab) -> List<HallResult> {
  var outcomes = List<HallResult>()
  for round in 1..=4 {
    expect tab.is_visible("Practice {round} of 4") and tab.is_visible("Watch the clerks")
    wait_for_tea()
    join_fewest_heads(tab)
    expect not tab.is_visible(css(".tally"))
    tab.click("Skip")
    mine = tab.texts(css(".lure")).find("Fewest heads") else never
    outcomes.push(HallResult {
      queues: tab.texts(css(".scroll-count")),
      place: tab.texts(css(".chosen .stopwatch span"))[0],
      winner: tab.texts(css(".lane:has(.first) .lure"))[0],
      lost: waits(tab)[mine] - (waits(tab).min() else never),
    })

    expect tab.is_visible(css(".tally")) == (round == 4)
    if round < 4 { tab.click("Next hall") }
  }

  outcomes
}

test "counting heads wins one practice hall and comes second in three, and none of it is kept"
    with test_tabs {
  set_time_limit(120s)
  tab = open_report(learner())
  tab.click(each("Term 1", "All afternoons"))
  (saved, report) = (tab.stored(:local, "diary"), tab.screen())

  tab.click("Practice Head count")
  first = count_heads_in_practice(tab)
  expect first.map(one => one.place).sorted()
    == ["You · 1st", "You · 2nd", "You · 2nd", "You · 2nd"]
  expect Set.of(first.map(one => one.winner)).size == 4
  expect tab.texts(css(".tally p, .actions button:enabled")) == [
    "You got 1 of 4 right, and lost {first.sum(one => one.lost)} min. Fewest heads misled you 3 times.",
    "Practice again",
    "Back to the report",
  ]

  tab.click("Practice again")
  second = count_heads_in_practice(tab)
  expect Set.of((first + second).map(one => one.queues)).size == 8
  expect tab.has_text(css(".tally p"), "lost {second.sum(one => one.lost)} min.")

  tab.click("Back to the report")
  expect tab.screen() == report
  expect tab.stored(:local, "diary") == saved and tab.stored_keys(:local) == ["diary"]
}

// The learner leaves afternoon 17 at tea, looks back, and gets as far as a practice's first race.
fn race_in_practice() -> BrowserTab {
  tab = open_at_tea(entries: learner())
  for button in [
    "Report",
    "Term 1",
    "Look back at afternoon 3",
    "Back to the report",
    "Practice Head count",
  ] {
    tab.click(button)
  }

  wait_for_tea()
  join_line(tab, 0)
  wait(1s)
  expect tab.is_visible("Practice 1 of 4") and tab.is_disabled("Next hall")
  tab
}

test "the real afternoon is still at tea after a look back and a practice" with test_tabs {
  tab = race_in_practice()
  tab.click("Report")
  expect findings(tab) == ["Term 2", "Reader of Clerks", "8 of 8", "0 min"]
  tab.click("Back to the hall")
  expect tab.is_visible("Afternoon 17 of 24") and tab.is_visible("Tea break. Pick your line!")
  join_line(tab, 3)
  wait_for_result()
  expect tab.is_visible("You picked the quickest line!") and waits(tab) == [52, 53, 67, 34]
  expect saved_diary(tab).entries.size == 17
}

test "a reload ends a practice" with test_tabs {
  tab = race_in_practice()
  tab.reload()
  expect tab.is_visible("Afternoon 17 of 24") and tab.is_visible("Start watching")
  expect saved_diary(tab).entries == learner()
}

test "a real preview, race or result is just as it was left, however long the practice"
    with test_tabs {
  tab = open_at_tea(entries: learner())
  for button in each(["Watch again"], ["Join Osric’s line"], ["Join Osric’s line", "Skip"]) {
    tab.click(button)
  }

  wait(2s)
  left = tab.screen()
  tab.click("Report")
  report = tab.screen()

  tab.click("Practice Latest movement")
  wait_for_tea()
  tab.click("Watch again")
  tab.click("Skip")
  join_line(tab, 1)
  wait(1m)
  tab.click("Next hall")
  tab.click("Report")
  expect tab.screen() == report
  tab.click("Hall")
  expect tab.screen() == left
}

test "a practice goes on whatever another tab does, and the real afternoon moves on"
    with test_tabs {
  first = race_in_practice()
  wait_for_result()
  result = first.screen()
  is_erased = each(false, true)
  second = if is_erased { erase_in_new_tab() } else { join_in_new_tab(0) }
  expect first.screen() == result
  saved = saved_diary(second)
  for _ in 0..3 {
    first.click("Next hall")
    wait_for_tea()
    join_line(first, 0)
    first.click("Skip")
  }

  first.click("Back to the report")
  expect findings(first)[..2]
    == ["Term 1", if is_erased { "The court is still watching you" } else { "Counter of Heads" }]
  first.click("Back to the hall")
  expect first.is_visible(if is_erased { "Afternoon 1 of 8" } else { "Afternoon 18 of 24" })
  expect first.is_visible("Start watching") and saved_diary(first) == saved
}
