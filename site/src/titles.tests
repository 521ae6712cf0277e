// The report's titles, their advice and the gauges that they turn red.
import test_tabs { css }
import ./playing { open_report, open_report_on_all }
import ./samples { term_of }

with test_tabs

// The title of All afternoons, and each sentence under it.
fn verdict_shown(entries: List<Entry>) -> List<Text> {
  open_report_on_all(entries).texts(css(".report > h2, .report > p"))
}

test "each habit gets its own title, advice and gauge" {
  (habit, title, heading, sentence) = each(
    (
      0,
      "Counter of Heads",
      "Head count",
      "the line with the fewest heads. A short line can hide a lot of reading.",
    ),
    (
      1,
      "Weigher of Scrolls",
      "Scroll count",
      "the line with the fewest scrolls. Even one scroll costs a whole greeting.",
    ),
    (
      2,
      "Chaser of Motion",
      "Latest movement",
      "the line that moved last. One step forward says little about the next.",
    ),
    (
      3,
      "Backer of Dark Horses",
      "None of the three",
      "the line with nothing obvious in its favor. The obvious line isn’t always a trap.",
    ),
  )
  entries = term_of(List.filled(8, habit))
  expect verdict_shown(entries) == [title, "You clearly overweight {sentence}"]
  expect open_report(entries).texts(css(".over h3")) == [heading]
}

const wanderer: List<Text> = [
  "Wanderer of the Hall",
  "No habit stands out yet. Weigh heads for a chatty clerk, and scrolls for a slow reader.",
]

test "in one term, four picks of a kind are no habit, five are a maybe, and six are clear" {
  sentence = "overweight the line with the fewest heads. A short line can hide a lot of reading."
  four = term_of([0, 0, 1, 0, 0, 3, 2, 1])
  expect habits.count_right(four) == 3
  expect verdict_shown(four) == wanderer
  expect verdict_shown(term_of([0, 0, 1, 0, 0, 0, 2, 3]))
    == ["Counter of Heads", "You may {sentence}"]
  expect verdict_shown(term_of([0, 0, 1, 0, 0, 0, 0, 3]))
    == ["Counter of Heads", "You clearly {sentence}"]
}

test "two misses on one kind of line still leave a reader of clerks" {
  expect verdict_shown(term_of([0, 0, 0, 1, 0, 2, 3, 3]))[0] == "Reader of Clerks"
}

test "in two terms, seven picks of a kind are no habit, eight or nine a maybe, and ten clear" {
  sentence = "overweight the line that moved last. One step forward says little about the next."
  first = term_of([0, 0, 1, 1, 2, 2, 0, 1])
  seven = first + term_of([2, 2, 2, 3, 3, 3, 2, 2])
  expect habits.count_right(seven) == 6
  expect verdict_shown(seven) == wanderer
  for (second, strength) in [
    ([2, 2, 2, 2, 2, 3, 2, 3], "may"),
    ([2, 2, 2, 2, 2, 2, 2, 3], "may"),
    ([2, 2, 2, 2, 2, 2, 2, 2], "clearly"),
  ] {
    expect verdict_shown(first + term_of(second))
      == ["Chaser of Motion", "You {strength} {sentence}"]
  }
}

test "habits that tie are both named" {
  expect verdict_shown(term_of(List.filled(8, 0)) + term_of(List.filled(8, 1))) == [
    "Counter of Heads and Weigher of Scrolls",
    "You may overweight the line with the fewest heads. A short line can hide a lot of reading.",
    "You may overweight the line with the fewest scrolls. Even one scroll costs a whole greeting.",
  ]
}

test "a player with no habit is a reader or a wanderer, by how often they were right" {
  expect verdict_shown(term_of([0, 1, 0, 1, 2, 2, 3, 3]))
    == ["Reader of Clerks", "You’re hard to fool, and no shortcut has a hold on you."]
  expect verdict_shown(term_of([0, 1, 2, 1, 0, 2, 3, 3])) == wanderer
}

test "a gauge is red only for a kind that the title names" {
  // Fewest heads is taken more often than it wins in each of these.
  for (picks, red) in [
    ([0, 0, 1, 0, 0, 3, 2, 1], 0),
    ([0, 0, 0, 1, 0, 2, 3, 3], 0),
    ([0, 0, 1, 0, 0, 0, 2, 3], 1),
  ] {
    expect open_report(term_of(picks)).count(css(".over")) == red
  }

  expect open_report(term_of([0, 0, 0, 0, 0, 0, 0])).count(css(".over")) == 0
  expect open_report(term_of([0, 0, 0, 1, 1, 1, 1, 1])).texts(css(".over h3")) == ["Scroll count"]
}

test "seven afternoons earn no title" {
  expect verdict_shown(term_of([0, 0, 0, 0, 0, 0, 0]))
    == ["The court is still watching you", "Play 1 more afternoon to earn your title."]
}
