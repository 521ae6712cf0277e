import test_tabs { BoundingBox, BrowserTab, css, wait }
import ./measuring { expect_report_top_in_view }
import ./playing {
  findings, join_fewest_heads, join_line, open_at_tea, open_game, open_report, wait_for_result,
  wait_for_tea, watch_until_tea,
}
import ./samples { learner, term_of }

with test_tabs

fn report_on_all(entries: List<Entry>) -> BrowserTab {
  tab = open_report(entries)
  tab.click("All afternoons")
  tab
}

// The title of All afternoons, and each sentence under it.
fn verdict_shown(entries: List<Entry>) -> List<Text> {
  report_on_all(entries).texts(css(".report > h2, .report > p:not(.muted)"))
}

test "the eighth afternoon leads to a report of all eight" {
  tab = open_at_tea(entries: term_of([0, 1, 0, 0, 2, 2, 0]))

  // Vasco has the fewest heads and takes 58 minutes. Hamon moved last, and takes 33.
  tab.click("Join Vasco’s line")
  tab.click("Skip")
  tab.click("Read your report")
  expect tab.is_visible("Counter of Heads")
  expect tab.texts(css(".stats dd")) == ["3 of 8", "65 min"]
  expect tab.texts(css(".followed b")) == ["5 of 8", "1 of 8", "2 of 8", "0 of 8"]
  expect tab.texts(css(".gauge p:last-child b")) == ["2 of 8", "2 of 8", "3 of 8", "1 of 8"]
  expect tab.texts(css(".over .cost")) == ["Cost you 55 min"]
  expect tab.attribute(css(".over .followed rect"), "width") == "5"
  tab.click("Back to the hall")
  expect tab.is_visible("Afternoon 9 of 16")
}

test "the second term ends with a report too" {
  tab = open_at_tea(entries: term_of(List.filled(8, 0)) + term_of(List.filled(7, 0)))
  expect tab.is_visible("Afternoon 16 of 16")
  join_line(tab, 0)
  tab.click("Skip")
  tab.click("Read your report")
  expect tab.is_visible("Counter of Heads")
}

test "the clerks wait while the report is open" {
  tab = open_game()
  tab.click("Start watching")
  tab.click("Report")
  expect tab.is_visible("Play 8 more afternoons to earn your title.")
  wait(1m)
  tab.click("Back to the hall")
  expect tab.is_visible("Tea in 27 min")
}

test "the report doesn't give away a race that's still running" {
  tab = open_at_tea()
  tab.click("Join Tancred’s line")
  wait(2s)
  stopwatches = tab.texts(css(".stopwatch strong"))
  expect stopwatches == List.filled(4, "17 min")
  tab.click("Report")
  wait(1m)
  expect tab.is_visible("Play 8 more afternoons to earn your title.")
  expect tab.count(css(".stats, .gauge, table")) == 0
  tab.click("Back to the hall")
  expect tab.texts(css(".stopwatch strong")) == stopwatches

  // The race ends either by running its course or by a reload.
  if each(false, true) { tab.reload() } else { wait(6s) }
  tab.click("Report")
  expect tab.texts(css(".stats dd")) == ["0 of 1", "13 min"]
}

test "starting over asks first" {
  tab = open_game(entries: term_of([0, 1]))
  tab.click("Report")
  tab.click("Start over")
  tab.click("Cancel")
  expect tab.is_visible("Afternoon 3 of 8")
  tab.click("Start over")
  tab.click("Erase")
  expect tab.is_visible("Afternoon 1 of 8") and tab.is_visible("Start watching")
}

test "each habit gets its own title, advice and gauge" {
  (habit, title, heading, sentence) = each(
    (
      0,
      "Counter of Heads",
      "Head count",
      "the line with the fewest heads. A short line can hide a lot of reading.",
    ),
    (
      1,
      "Weigher of Scrolls",
      "Scroll count",
      "the line with the fewest scrolls. Even one scroll costs a whole greeting.",
    ),
    (
      2,
      "Chaser of Motion",
      "Latest movement",
      "the line that moved last. One step forward says little about the next.",
    ),
    (
      3,
      "Backer of Dark Horses",
      "None of the three",
      "the line with nothing obvious in its favor. The obvious line isn’t always a trap.",
    ),
  )
  entries = term_of(List.filled(8, habit))
  expect verdict_shown(entries) == [title, "You clearly overweight {sentence}"]
  expect open_report(entries).texts(css(".over h3")) == [heading]
}

const wanderer: List<Text> = [
  "Wanderer of the Hall",
  "No habit stands out yet. Weigh heads for a chatty clerk, and scrolls for a slow reader.",
]

test "in one term, four picks of a kind are no habit, five are a maybe, and six are clear" {
  advice = "overweight the line with the fewest heads. A short line can hide a lot of reading."
  four = term_of([0, 0, 1, 0, 0, 3, 2, 1])
  expect habits.count_right(four) == 3
  expect verdict_shown(four) == wanderer
  expect verdict_shown(term_of([0, 0, 1, 0, 0, 0, 2, 3]))
    == ["Counter of Heads", "You may {advice}"]
  expect verdict_shown(term_of([0, 0, 1, 0, 0, 0, 0, 3]))
    == ["Counter of Heads", "You clearly {advice}"]
}

test "two misses on one kind of line still leave a reader of clerks" {
  expect verdict_shown(term_of([0, 0, 0, 1, 0, 2, 3, 3]))[0] == "Reader of Clerks"
}

test "in two terms, seven picks of a kind are no habit, eight or nine a maybe, and ten clear" {
  advice = "overweight the line that moved last. One step forward says little about the next."
  first = term_of([0, 0, 1, 1, 2, 2, 0, 1])
  seven = first + term_of([2, 2, 2, 3, 3, 3, 2, 2])
  expect habits.count_right(seven) == 6
  expect verdict_shown(seven) == wanderer
  for (second, strength) in [
    ([2, 2, 2, 2, 2, 3, 2, 3], "may"),
    ([2, 2, 2, 2, 2, 2, 2, 3], "may"),
    ([2, 2, 2, 2, 2, 2, 2, 2], "clearly"),
  ] {
    expect verdict_shown(first + term_of(second)) == ["Chaser of Motion", "You {strength} {advice}"]
  }
}

test "habits that tie are both named" {
  expect verdict_shown(term_of(List.filled(8, 0)) + term_of(List.filled(8, 1))) == [
    "Counter of Heads and Weigher of Scrolls",
    "You may overweight the line with the fewest heads. A short line can hide a lot of reading.",
    "You may overweight the line with the fewest scrolls. Even one scroll costs a whole greeting.",
  ]
}

test "a player with no habit is a reader or a wanderer, by how often they were right" {
  expect verdict_shown(term_of([0, 1, 0, 1, 2, 2, 3, 3]))
    == ["Reader of Clerks", "You’re hard to fool, and no shortcut has a hold on you."]
  expect verdict_shown(term_of([0, 1, 2, 1, 0, 2, 3, 3])) == wanderer
}

test "a gauge is red only for a kind that the title names" {
  // Fewest heads is taken more often than it wins in each of these.
  for (picks, red) in [
    ([0, 0, 1, 0, 0, 3, 2, 1], 0),
    ([0, 0, 0, 1, 0, 2, 3, 3], 0),
    ([0, 0, 1, 0, 0, 0, 2, 3], 1),
  ] {
    expect open_report(term_of(picks)).count(css(".over")) == red
  }

  expect open_report(term_of([0, 0, 0, 0, 0, 0, 0])).count(css(".over")) == 0
  expect open_report(term_of([0, 0, 0, 1, 1, 1, 1, 1])).texts(css(".over h3")) == ["Scroll count"]
}

test "seven afternoons earn no title" {
  expect verdict_shown(term_of([0, 0, 0, 0, 0, 0, 0]))
    == ["The court is still watching you", "Play 1 more afternoon to earn your title."]
}

test "All afternoons covers every term, and each gauge has its own figures" {
  // Movement is overweighted in the first term, and heads in the second and over all.
  tab = report_on_all(term_of([2, 2, 1, 0, 2, 2, 3, 1]) + term_of([0, 0, 0, 0, 0, 0, 0]))
  expect tab.texts(css(".report h2")) == ["Counter of Heads"]
  expect tab.texts(css(".stats dt, .stats dd"))
    == ["Quickest line picked", "6 of 15", "Lost to your ghosts", "90 min"]
  expect tab.texts(css(".gauge h3, .cost")) == [
    "Head count", "Cost you 60 min",
    "Scroll count", "Cost you 10 min",
    "Latest movement", "Cost you 20 min",
    "None of the three", "Cost you 0 min",
  ]
  expect tab.texts(css(".followed b")) == ["8 of 15", "2 of 15", "4 of 15", "1 of 15"]
  expect tab.texts(css(".gauge p:last-child b")) == ["4 of 15", "4 of 15", "4 of 15", "3 of 15"]
  expect tab.texts(css(".over h3")) == ["Head count"]
  expect tab.texts(css(".over p span")) == ["You followed it", "It was quickest"]
  expect tab.attribute(css(".over .followed svg"), "viewBox") == "0 0 15 1"
}

// Returns false unless the second press comes down within `next`, which the first will put there.
fn double_click_foot(tab: BrowserTab, target: Str, next: BoundingBox) -> Bool {
  box = tab.bounding_box(target)
  (x, y) = (box.width / 2.0, box.height - 3.0)
  tab.point_at(target, x, y)
  tab.double_click(target)
  wait(1s)
  next.overlaps(BoundingBox { x: box.x + x, y: box.y + y, width: 1.0, height: 1.0 })
}

test "a double click on Back to the hall doesn't pick the line that appears under it" {
  set_time_limit(120s)

  // A touch screen's taller button reaches down to the first lane.
  tab = open_game(entries: term_of([0]), is_touch: true)
  tab.resize(390, 664)
  watch_until_tea(tab)
  lane = tab.bounding_box(css(".desk-0"))
  tab.click("Report")
  expect double_click_foot(tab, "Back to the hall", lane)
  expect tab.is_visible("Tea break. Pick your line!")
}

test "Read your report opens on the title and Back to the hall, even by a double click" {
  set_time_limit(120s)
  tab = open_at_tea(entries: learner(afternoons: 7), is_touch: true)
  join_fewest_heads(tab)
  tab.click("Skip")
  tab.click("Report")

  // The widths are on both sides of each change of layout. In some, one button covers the other.
  var covered = 0
  for width in [1280, 992, 991, 768, 640, 639, 390] {
    tab.resize(width, 664)
    way_back = tab.bounding_box("Back to the hall")
    tab.click("Hall")
    if double_click_foot(tab, "Read your report", way_back) { covered += 1 }
    expect findings(tab) == ["Term 1", "Counter of Heads", "2 of 8", "95 min", "Head count"]
    expect_report_top_in_view(tab, (width, 664))
  }

  expect covered > 0
  tab.click("Back to the hall")
  expect tab.is_visible("Afternoon 9 of 16") and tab.is_visible("Start watching")
}

test "the title and Back to the hall are in view with no afternoons, a warning or 4,000" {
  set_time_limit(120s)

  // Three habits tie over these 4,000 afternoons, which makes the longest title.
  tied = [Lure.fewest_scrolls, :moved_last, :dark_horse].flat_map(
    lure => List.filled(8, samples.saved_entry(lure, :fewest_heads))
  )
  longest = tied.repeat(166) + term_of([0, 0, 1, 1, 2, 2, 3, 3]).repeat(2)
  entries = [learner(afternoons: 0), learner(afternoons: 6), longest][each(0..3)]
  tab = open_game(entries: entries, is_touch: true)
  for (width, height) in [(390, 664), (1280, 800)] {
    tab.resize(width, height)
    tab.click("Report")
    expect_report_top_in_view(tab, (width, height))
    if not entries.is_empty() {
      tab.click("All afternoons")
      expect_report_top_in_view(tab, (width, height))
    }

    tab.click("Back to the hall")
  }
}

// A table scrolls in a box of its own, and a cell cuts off what spills out of it.
fn expect_nothing_sideways(tab: BrowserTab, width: Int) {
  expect not tab.overflows_horizontally(css("html, .parchment, .data-table, td, th, nav"))
  for box in tab.bounding_boxes(css(".parchment :is(button, table)")) {
    expect 0.0 <= box.x and box.x + box.width <= F64(width)
  }
}

test "the report needs no sideways scrolling on a phone, even with long numbers and titles" {
  set_time_limit(120s)

  // The last term names two habits, and only its last afternoon can be looked back at.
  tied = [Lure.moved_last, :dark_horse].flat_map(
    lure => List.filled(3, samples.saved_entry(lure, :fewest_heads))
  )
  last = Entry(dealer.deal(1, 3999), 0)
  entries = term_of(List.filled(8, 1)).repeat(499)
    + tied
    + [samples.saved_entry(:fewest_heads, :fewest_heads), last]
  tab = open_game(entries: entries, is_touch: each(false, true))
  tab.click("Report")
  expect findings(tab)[1] == "Chaser of Motion and Backer of Dark Horses"
  for scope in ["Term 500", "All afternoons"] {
    tab.click(scope)
    for width in [320, 360, 390, 430] {
      tab.resize(width, 664)
      expect_nothing_sideways(tab, width)
    }
  }
}

fn tab_to(tab: BrowserTab, target: Str) {
  for _ in 0..40 {
    if tab.is_focused(target) { return }
    tab.press("tab")
  }

  expect tab.is_focused(target)
}

fn press_by_keys(tab: BrowserTab, target: Str) {
  tab_to(tab, target)
  tab.press("enter")
}

test "terms, looking back and practice work from the keyboard" {
  set_time_limit(120s)
  tab = open_game(entries: learner() + term_of(List.filled(8, 0)).repeat(10))
  tab_to(tab, "Hall")
  tab.press("right")
  expect findings(tab)[0] == "Term 12"
  press_by_keys(tab, css(".terms nav button", text: "2"))
  press_by_keys(tab, "Term 1")
  expect findings(tab)[0] == "Term 1" and tab.is_focused(css(".report"))

  press_by_keys(tab, "Look back at afternoon 3")
  expect tab.is_visible("Looking back at afternoon 3") and tab.is_focused("Back to the report")
  tab.press("enter")

  // The list has opened at the page with the term on show.
  expect tab.texts(css(`.choice[aria-current="true"]`)) == ["Term 1"]
  press_by_keys(tab, "All afternoons")
  press_by_keys(tab, "Practice Head count")
  for round in 1..=4 {
    expect tab.is_visible("Practice {round} of 4")
    wait_for_tea()
    press_by_keys(tab, css(".desk-2 .join"))
    wait_for_result()
    if round < 4 { tab.press("enter") }
  }

  press_by_keys(tab, "Back to the report")
  expect findings(tab)[0] == "All afternoons"

  press_by_keys(tab, "Practice Head count")
  tab_to(tab, "Hall")
  tab.press("right")
  expect findings(tab)[0] == "Term 12"
}
