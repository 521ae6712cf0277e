import test_tabs { css, open_tab, wait }
import ./playing { findings, open_at_tea, open_report, warnings }
import ./samples { desk_of, learner, saved_entry, term_of }

with test_tabs

const of_heads = "A habit may be forming: you keep taking the line with the fewest heads."
const of_scrolls = "A habit may be forming: you keep taking the line with the fewest scrolls."
const of_motion = "A habit may be forming: you keep taking the line that moved last."

const of_horses =
  "A habit may be forming: you keep taking the line with nothing obvious in its favor."

const no_title = "The court is still watching you"

test "an unfinished term's report warns of a habit, but gives no title and no red gauge" {
  tab = open_report(learner(afternoons: 6))
  for _ in 0..2 {
    for scope in ["Term 1", "All afternoons"] {
      tab.click(scope)
      expect findings(tab) == [scope, no_title, "2 of 6", "60 min"]
      expect tab.texts(css(".report > p, .forming p"))
        == ["Play 2 more afternoons to earn your title.", of_heads]
      expect tab.texts(css(".terms td")) == ["Term 1", "2 of 6", "60 min", "No title yet"]
    }

    tab.reload()
    tab.click("Report")
  }
}

test "each kind of line is warned of in its own words" {
  (habit, sentence) = each((0, of_heads), (1, of_scrolls), (2, of_motion), (3, of_horses))
  expect warnings(open_report(term_of(List.filled(5, habit)))) == [sentence]
}

test "kinds that tie get a sentence each, in the gauges' order" {
  tied = [Lure.dark_horse, :fewest_scrolls].flat_map(
    lure => List.filled(3, saved_entry(lure, :fewest_heads))
  )
  expect warnings(open_report(tied)) == [of_scrolls, of_horses]
}

test "only the unfinished term has a warning, and it owes nothing to the terms before" {
  tab = open_report(learner(afternoons: 21))
  expect findings(tab)[0] == "Term 2" and warnings(tab).is_empty()
  tab.click("Term 3")
  expect findings(tab) == ["Term 3", no_title, "1 of 5", "75 min"] and warnings(tab) == [of_motion]
  for scope in ["Term 1", "All afternoons"] {
    tab.click(scope)
    expect warnings(tab).is_empty()
  }
}

test "the report's warning leaves out a running race, even if another tab has played past it" {
  // The fewest heads lose afternoons 1, 3 and 4, and win the fifth.
  first = open_at_tea(entries: learner(afternoons: 3))
  first.click(css(".desk-{desk_of(3, :fewest_heads)} .join"))
  first.click("Report")
  expect findings(first)[2] == "1 of 3" and warnings(first).is_empty()

  second = open_tab("/")
  second.click("Start watching")
  wait(16s)
  second.click(css(".desk-{desk_of(4, :fewest_heads)} .join"))
  wait(100ms)
  for scope in ["Term 1", "All afternoons"] {
    first.click(scope)
    expect findings(first)[2] == "2 of 4" and warnings(first).is_empty()
  }

  for button in ["Back to the hall", "Skip", "Report"] { first.click(button) }
  expect findings(first)[2] == "2 of 5" and warnings(first) == [of_heads]
}
