// A term's list of afternoons, and looking back at one of them.
import json
import test_tabs { BrowserTab, css }
import ./playing {
  erase_in_new_tab, findings, join_in_new_tab, join_line, open_at_tea, open_on_text, open_report,
  wait_for_result,
}
import ./samples { learner }

with test_tabs

fn cells(tab: BrowserTab, position: Int) -> List<Text> {
  tab.texts(css(".afternoons td:nth-child({position})"))
}

fn look_back_at_third() -> BrowserTab {
  tab = open_report(learner())
  tab.click("Term 1")
  tab.click("Look back at afternoon 3")
  tab
}

test "a term lists its own afternoons in order, and All afternoons lists none" {
  tab = open_report(learner(afternoons: 19))
  tab.click("Term 1")
  expect cells(tab, 1) == ["1", "2", "3", "4", "5", "6", "7", "8"]
  expect cells(tab, 4) == [13, 0, 12, 16, 0, 19, 10, 25].map(lost => "{lost} min")
  expect tab.texts(css(".afternoons td"))[10..15]
    == ["3", "Fewest heads", "Dark horse", "12 min", "Look back"]

  tab.click("Term 3")
  expect cells(tab, 1) == ["17", "18", "19"] and cells(tab, 2) == List.filled(3, "Moved last")
  tab.click("All afternoons")
  expect tab.count(css(".afternoons")) == 0
}

test "looking back shows the result, and leads back to its term" {
  tab = look_back_at_third()
  expect tab.is_visible("Looking back at afternoon 3")
  expect tab.texts(css(".lane h3")) == ["Anselm", "Rohese", "Idris", "Wynn"]
  expect tab.texts(css(".stopwatch strong")) == ["41 min", "54 min", "52 min", "29 min"]
  expect tab.texts(css(".chosen h3, .chosen .stopwatch span")) == ["Anselm", "You · 2nd"]
  expect tab.is_visible("A ghost beat you by 12 minutes")
  expect tab.texts(css("main button")) == ["Back to the report"]

  tab.click("Back to the report")
  expect findings(tab)[0] == "Term 1" and tab.is_visible("Afternoon 17 of 24")

  // The Report tab opens where it always does.
  tab.click("Look back at afternoon 3")
  tab.click("Report")
  expect findings(tab)[0] == "Term 2"
  tab.click("Hall")
  expect tab.is_visible("Start watching") and tab.is_visible("Afternoon 17 of 24")
}

// All the words and figures of a result, and the colors of everyone's robes.
fn result_shown(tab: BrowserTab) -> List<Text> {
  robes = List.filled_by(
    4,
    desk => tab.attribute(css(".desk-{desk} :nth-child(1 of .petitioner) .robe"), "fill")
      else never,
  )
  tab.texts(css(".announcement, .lane")) + robes + [tab.name_of(css(".clock"))]
}

test "a result looks the same when it's looked back at as when it ended" {
  tab = open_at_tea(entries: learner(afternoons: 2))
  join_line(tab, each(0..4))
  wait_for_result()
  ended = result_shown(tab)
  tab.click("Next afternoon")
  tab.click("Report")
  tab.click("Look back at afternoon 3")
  expect result_shown(tab) == ended
}

fn report_on_one(winner: Str, waited: Int, best: Int) -> BrowserTab {
  entry =
    json.fill(`{"followed":"fewest_heads","winner":?,"waited":?,"best":?}`, winner, waited, best)
  tab = open_on_text(`{"seed":1,"entries":[` + entry + "]}")
  tab.click("Report")
  tab
}

test "an afternoon that disagrees with its hall counts, but has no Look back" {
  (winner, waited, best) =
    each(("fewest_scrolls", 51, 37), ("fewest_scrolls", 50, 36), ("moved_last", 50, 37))
  tab = report_on_one(winner, waited, best)
  expect tab.texts(css(".stats dd")) == ["0 of 1", "{waited - best} min"]
  expect cells(tab, 1) == ["1"] and tab.count(css(".afternoons button")) == 0

  sound = report_on_one("fewest_scrolls", 50, 37)
  expect sound.texts(css(".stats dd")) == ["0 of 1", "13 min"]
  sound.click(css(".afternoons button"))
  expect sound.texts(css(".chosen h3")) == ["Tancred"]
}

test "starting over in another tab ends a look back, and shows the hall" {
  first = look_back_at_third()
  second = erase_in_new_tab()
  expect first.is_visible("Afternoon 1 of 8") and first.is_visible("Start watching")
  expect first.texts(css(".lane")) == second.texts(css(".lane"))
}

test "a look back stays while another tab plays on, and the real afternoon moves on" {
  first = look_back_at_third()
  _ = join_in_new_tab(0)
  expect first.is_visible("A ghost beat you by 12 minutes")
  first.click("Back to the report")
  expect findings(first)[0] == "Term 1"
  first.click("Back to the hall")
  expect first.is_visible("Afternoon 18 of 24") and first.is_visible("Start watching")
}

test "a reload ends a look back" {
  tab = look_back_at_third()
  tab.reload()
  expect tab.is_visible("Afternoon 17 of 24") and tab.is_visible("Start watching")
}
