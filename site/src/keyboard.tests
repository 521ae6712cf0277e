// Play with no pointer. Start over is in erasing.tests.
import test_tabs { BrowserTab, css }
import ./playing { findings, open_game, wait_for_result, wait_for_tea }
import ./samples { learner, term_of }

with test_tabs

fn tab_to(tab: BrowserTab, target: Str) {
  for _ in 0..40 {
    if tab.is_focused(target) { return }
    tab.press("tab")
  }

  expect tab.is_focused(target)
}

fn press_by_keys(tab: BrowserTab, target: Str) {
  tab_to(tab, target)
  tab.press("enter")
}

test "terms, looking back and practice work from the keyboard" {
  set_time_limit(120s)
  tab = open_game(entries: learner() + term_of(List.filled(8, 0)).repeat(10))
  tab_to(tab, "Hall")
  tab.press("right")
  expect findings(tab)[0] == "Term 12"
  press_by_keys(tab, css(".terms nav button", text: "2"))
  press_by_keys(tab, "Term 1")
  expect findings(tab)[0] == "Term 1" and tab.is_focused(css(".report"))

  press_by_keys(tab, "Look back at afternoon 3")
  expect tab.is_visible("Looking back at afternoon 3") and tab.is_focused("Back to the report")
  tab.press("enter")

  // The list has opened at the page with the term on show.
  expect tab.texts(css(`.choice[aria-current="true"]`)) == ["Term 1"]
  press_by_keys(tab, "All afternoons")
  press_by_keys(tab, "Practice Head count")
  for round in 1..=4 {
    expect tab.is_visible("Practice {round} of 4")
    wait_for_tea()
    press_by_keys(tab, css(".desk-2 .join"))
    wait_for_result()
    if round < 4 { tab.press("enter") }
  }

  press_by_keys(tab, "Back to the report")
  expect findings(tab)[0] == "All afternoons"

  press_by_keys(tab, "Practice Head count")
  tab_to(tab, "Hall")
  tab.press("right")
  expect findings(tab)[0] == "Term 12"
}
