import test_tabs { BrowserTab, css, open_tab, wait }
import ./dealer { deal }
import ./playing {
  findings, join_fewest_heads, join_in_new_tab, join_line, join_next, open_at_tea, open_game,
  open_report, saved_diary, wait_for_other_tabs, wait_for_result, wait_for_tea, warnings,
}
import ./samples { desk_on_afternoon, learner, saved_entry, term_of }

with test_tabs

const of_heads = "A habit may be forming: you keep taking the line with the fewest heads."
const of_scrolls = "A habit may be forming: you keep taking the line with the fewest scrolls."
const of_motion = "A habit may be forming: you keep taking the line that moved last."

const of_horses =
  "A habit may be forming: you keep taking the line with nothing obvious in its favor."

const no_title = "The court is still watching you"

test "an unfinished term's report warns of a habit, but gives no title and no red gauge" {
  tab = open_report(learner(afternoons: 6))
  for _ in 0..2 {
    for scope in ["Term 1", "All afternoons"] {
      tab.click(scope)
      expect findings(tab) == [scope, no_title, "2 of 6", "60 min"]
      expect tab.texts(css(".report > p, .forming p"))
        == ["Play 2 more afternoons to earn your title.", of_heads]
      expect tab.texts(css(".terms td")) == ["Term 1", "2 of 6", "60 min", "No title yet"]
    }

    tab.reload()
    tab.click("Report")
  }
}

test "each kind of line is warned of in its own words" {
  (habit, sentence) = each((0, of_heads), (1, of_scrolls), (2, of_motion), (3, of_horses))
  expect warnings(open_report(term_of(List.filled(5, habit)))) == [sentence]
}

test "kinds that tie get a sentence each, in the gauges' order" {
  tied = [Lure.dark_horse, :fewest_scrolls].flat_map(
    lure => List.filled(3, saved_entry(lure, :fewest_heads))
  )
  expect warnings(open_report(tied)) == [of_scrolls, of_horses]
}

test "only the unfinished term has a warning, and it owes nothing to the terms before" {
  tab = open_report(learner(afternoons: 21))
  expect findings(tab)[0] == "Term 2" and warnings(tab).is_empty()
  tab.click("Term 3")
  expect findings(tab) == ["Term 3", no_title, "1 of 5", "75 min"] and warnings(tab) == [of_motion]
  for scope in ["Term 1", "All afternoons"] {
    tab.click(scope)
    expect warnings(tab).is_empty()
  }
}

test "the report's warning leaves out a running race, even if another tab has played past it" {
  // The fewest heads lose afternoons 1, 3 and 4, and win the fifth.
  first = open_at_tea(entries: learner(afternoons: 3))
  join_line(first, desk_on_afternoon(3, :fewest_heads))
  first.click("Report")
  expect findings(first)[2] == "1 of 3" and warnings(first).is_empty()

  _ = join_in_new_tab(desk_on_afternoon(4, :fewest_heads))
  for scope in ["Term 1", "All afternoons"] {
    first.click(scope)
    expect findings(first)[2] == "2 of 4" and warnings(first).is_empty()
  }

  for button in ["Back to the hall", "Skip", "Report"] { first.click(button) }
  expect findings(first)[2] == "2 of 5" and warnings(first) == [of_heads]
}

// Plays on from a hall that's closed or a result, taking these kinds of line, and stops at the last
// result. Returns each result's warnings.
fn play(tab: BrowserTab, lures: [Lure]) -> List<List<Text>> {
  var warned = List<List<Text>>()
  for lure in lures {
    join_next(tab, desk_on_afternoon(saved_diary(tab).entries.size, lure))
    expect warnings(tab).is_empty()
    tab.click("Skip")
    warned.push(warnings(tab))
  }

  warned
}

fn quickest(from: Size, to: Size) -> List<Lure> {
  List.filled_by(to - from, day => {
    hall = deal(1, from + day)
    hall.lines[hall.quickest].lure
  })
}

test "results warn from the third slip, under what they say of the day" {
  set_time_limit(120s)
  tab = open_game()
  expect play(tab, List.filled(6, :fewest_heads))
    == [[], [], [], [of_heads], [of_heads], [of_heads]]
  said = tab.texts(css(".announcement :is(h2, p)"))
  expect said.size == 3 and said[0] == "A ghost beat you by 19 minutes" and said[2] == of_heads
  expect saved_diary(tab).entries == learner(afternoons: 6) and tab.stored_keys(:local) == ["diary"]
  tab.click("Report")
  expect findings(tab) == ["Term 1", no_title, "2 of 6", "60 min"] and warnings(tab) == [of_heads]
}

test "a right pick's result has the warning, but its look back and a practice have none" {
  set_time_limit(120s)
  tab = open_game(entries: learner(afternoons: 4))
  expect play(tab, [:fewest_heads]) == [[of_heads]]
  expect tab.is_visible("You picked the quickest line!")
  tab.click("Report")
  tab.click("Look back at afternoon 5")
  expect tab.is_visible("You picked the quickest line!") and warnings(tab).is_empty()

  tab.click("Back to the report")
  tab.click("Practice Head count")
  for round in 1..=4 {
    wait_for_tea()
    join_fewest_heads(tab)
    tab.click("Skip")
    expect tab.count(css(".sum")) == 4 and warnings(tab).is_empty()
    tab.click(if round < 4 { "Next hall" } else { "Back to the report" })
  }

  tab.click("Hall")
  expect tab.is_visible("You picked the quickest line!") and warnings(tab) == [of_heads]
}

test "a warning can go away again, but not before the race has ended" {
  tab = open_at_tea(entries: learner(afternoons: 4))
  join_line(tab, desk_on_afternoon(4, :dark_horse))
  wait(2s)
  expect tab.is_visible("Your ghosts try the other three.") and warnings(tab).is_empty()
  tab.click("Report")
  expect findings(tab)[2..] == ["1 of 4", "41 min"] and warnings(tab) == [of_heads]

  tab.click("Back to the hall")
  wait_for_result()
  expect tab.is_visible("A ghost beat you by 27 minutes") and warnings(tab).is_empty()
  tab.click("Report")
  expect findings(tab)[2..] == ["1 of 5", "68 min"] and warnings(tab).is_empty()
}

test "someone who always takes the quickest line is never warned" {
  set_time_limit(120s)
  tab = open_game()
  expect play(tab, quickest(0, 7)) == List.filled(7, [])
  tab.click("Report")
  expect findings(tab)[2] == "7 of 7" and warnings(tab).is_empty()
}

test "a term's eighth result has no warning, and the next terms start afresh" {
  set_time_limit(120s)
  tab = open_game(entries: learner(afternoons: 6))
  expect play(tab, [:fewest_heads, :fewest_heads]) == [[of_heads], []]
  tab.click("Read your report")
  expect findings(tab)[..2] == ["Term 1", "Counter of Heads"] and warnings(tab).is_empty()
  expect tab.has_text(css(".report > p"), "You clearly overweight")

  tab.click("Back to the hall")
  expect play(tab, quickest(8, 16)) == List.filled(8, [])
  tab.click("Read your report")
  tab.click("Back to the hall")
  expect play(tab, List.filled(5, :moved_last))[4] == [of_motion]
  expect tab.is_visible("A ghost beat you by 20 minutes")
}

test "a result's warning stays as it was while another tab plays on" {
  // The other tab's picks would end the warning, or would begin one.
  (played, next) = each((3, Lure.dark_horse), (2, :fewest_heads))
  warned: List<Text> = if played == 3 { [of_heads] } else { [] }
  first = open_game(entries: learner(afternoons: played))
  expect play(first, [:fewest_heads]) == [warned]
  second = open_tab("/")
  expect play(second, [next]) != [warned]
  expect warnings(first) == warned

  _ = play(second, quickest(played + 2, 8))
  expect second.is_visible("Read your report") and warnings(first) == warned
}

test "a result has no warning once another tab has taken its afternoon out of the diary" {
  tab = open_game(entries: learner(afternoons: 4))
  expect play(tab, [:fewest_heads]) == [[of_heads]]
  tab.store(:local, "diary", `{"seed":1,"entries":[]}`)
  wait_for_other_tabs()
  expect tab.is_visible("You picked the quickest line!") and warnings(tab).is_empty()
}

test "a result's warnings are in view, under its words and clear of its buttons and lanes" {
  set_time_limit(120s)

  // Afternoon 6 is the third slip on the dark horse, which ties with the fewest scrolls.
  slips = List.filled(3, saved_entry(:fewest_scrolls, :fewest_heads))
    + List.filled(2, saved_entry(:dark_horse, :fewest_heads))
  tab = open_game(entries: slips)
  expect play(tab, [:dark_horse]) == [[of_scrolls, of_horses]]
  for width in [320, 390, 640, 992, 1280] {
    tab.resize(width, 664)
    boxes = tab.bounding_boxes(css(".announcement :is(h2, p), .desk-0"))
    for at in 1..boxes.size {
      expect boxes[at].y >= boxes[at - 1].y + boxes[at - 1].height - 0.1
    }

    expect not boxes.any(box => box.overlaps(tab.bounding_box("Next afternoon")))
    expect boxes[4].y < 664.0 and not tab.overflows_horizontally(css("html"))
  }
}
