// Start over and its question, under a finger or a mouse.
import json
import test_tabs { BrowserTab, css, open_blank_tab, wait }
import ./diary { Diary, Entry }
import ./playing { saved_diary }
import ./samples { learner }

with test_tabs

fn open_device(entries: List<Entry>, is_touch: Bool) -> BrowserTab {
  tab = open_blank_tab()
  if is_touch { tab.add_touch_screen() }
  tab.store(:local, "diary", json.encode(Diary { seed: 1, entries }))
  tab.visit("/")
  tab
}

// Presses whatever is at this point of the window. A dialog's backdrop counts as the dialog.
fn press_at(tab: BrowserTab, x: F64, y: F64, is_touch: Bool) {
  page = css(if tab.is_visible("Erase") { "dialog" } else { "html" })
  corner = tab.bounding_box(page)
  if is_touch {
    tab.finger_down(page, x - corner.x, y - corner.y)
    tab.finger_up()
  } else {
    tab.point_at(page, x - corner.x, y - corner.y)
    tab.pointer_down()
    tab.pointer_up()
  }
}

test "a second press on Start over erases nothing, and a press on Erase does" {
  set_time_limit(120s)
  (width, height, is_touch) = each((1180, 750, true), (1366, 657, false))
  entries = learner(afternoons: 8)
  tab = open_device(entries, is_touch)
  tab.resize(width, height)
  tab.click("Report")
  button = tab.bounding_box("Start over")
  for pause in [300ms, 600ms, 900ms] {
    for (across, down) in [(0.05, 0.1), (0.95, 0.1), (0.5, 0.5), (0.05, 0.9), (0.95, 0.9)] {
      (x, y) = (button.x + across * button.width, button.y + down * button.height)
      press_at(tab, x, y, is_touch)
      expect tab.is_visible("Erase")
      wait(pause)
      press_at(tab, x, y, is_touch)
      wait(1s)
      expect saved_diary(tab).entries == entries
      if tab.is_visible("Cancel") { tab.press("escape") }
    }
  }

  tab.click("Start over")
  wait(2s)
  if is_touch { tab.tap("Erase") } else { tab.click("Erase") }
  expect tab.is_visible("Afternoon 1 of 8") and tab.is_visible("Start watching")
  tab.click("Report")
  expect tab.is_visible("Play 8 more afternoons to earn your title.")
}
