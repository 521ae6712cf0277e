// Start over and its question, by touch, mouse and keyboard.
import test_tabs { BrowserTab, css, wait }
import ./playing { join_line, open_game, open_report, saved_diary, watch_until_tea }
import ./samples { learner, term_of }

with test_tabs

test "starting over asks first" {
  tab = open_game(entries: term_of([0, 1]))
  tab.click("Report")
  tab.click("Start over")
  tab.click("Cancel")
  expect tab.is_visible("Afternoon 3 of 8")
  tab.click("Start over")
  tab.click("Erase")
  expect tab.is_visible("Afternoon 1 of 8") and tab.is_visible("Start watching")
}

// Presses whatever is at this point of the window. A dialog's backdrop counts as the dialog.
fn press_at(tab: BrowserTab, x: F64, y: F64, is_touch: Bool) {
  page = css(if tab.is_visible("Erase") { "dialog" } else { "html" })
  corner = tab.bounding_box(page)
  if is_touch {
    tab.finger_down(page, x - corner.x, y - corner.y)
    tab.finger_up()
  } else {
    tab.point_at(page, x - corner.x, y - corner.y)
    tab.pointer_down()
    tab.pointer_up()
  }
}

test "a second press on Start over erases nothing, and a press on Erase does" {
  set_time_limit(120s)
  (width, height, is_touch) = each((1180, 750, true), (1366, 657, false))
  entries = learner(afternoons: 8)
  tab = open_game(entries: entries, is_touch: is_touch)
  tab.resize(width, height)
  tab.click("Report")
  button = tab.bounding_box("Start over")
  for pause in [300ms, 600ms, 900ms] {
    for (across, down) in [(0.05, 0.1), (0.95, 0.1), (0.5, 0.5), (0.05, 0.9), (0.95, 0.9)] {
      (x, y) = (button.x + across * button.width, button.y + down * button.height)
      press_at(tab, x, y, is_touch)
      expect tab.is_visible("Erase")
      wait(pause)
      press_at(tab, x, y, is_touch)
      wait(1s)
      expect saved_diary(tab).entries == entries
      if tab.is_visible("Cancel") { tab.press("escape") }
    }
  }

  tab.click("Start over")
  wait(2s)
  if is_touch { tab.tap("Erase") } else { tab.click("Erase") }
  expect tab.is_visible("Afternoon 1 of 8") and tab.is_visible("Start watching")
  tab.click("Report")
  expect tab.is_visible("Play 8 more afternoons to earn your title.")
}

// In pixels. A browser gives a finger's near miss to the button beside it.
const finger_reach = 20.0

// The report only scrolls up and down, so buttons that share no column can never meet.
test "Erase is well to one side of Start over, in any window and with any report" {
  set_time_limit(120s)
  (afternoons, is_touch) = (each(0, 8, 200), each(false, true))
  tab = open_game(entries: term_of([0]).repeat(afternoons), is_touch: is_touch)

  // During a diary's first race, the report has Start over but no list of terms.
  watch_until_tea(tab)
  join_line(tab, 0)
  tab.click("Report")
  tab.click("Start over")
  for width in [240, 320, 390, 480, 640, 768, 991, 992, 1024, 1180, 1280, 1366, 1920, 3840] {
    for height in [320, 750] {
      tab.resize(width, height)
      asking = tab.bounding_box(css("button", text: "Start over"))
      erasing = tab.bounding_box("Erase")
      gap = max(erasing.x - asking.x - asking.width, asking.x - erasing.x - erasing.width)
      expect gap >= finger_reach
    }
  }
}

test "Enter on Start over, however often, erases nothing, but the keyboard can reach Erase" {
  entries = learner(afternoons: 8)
  tab = open_report(entries)
  tab.focus("Start over")
  for _ in 0..5 {
    tab.press("enter")
    wait(600ms)
  }

  expect saved_diary(tab).entries == entries and tab.is_focused("Cancel")
  tab.press("tab")
  tab.press("enter")
  expect saved_diary(tab).entries.is_empty()
}
