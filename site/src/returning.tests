// Coming back to the hall from a report that's been scrolled.
import test_tabs { BrowserTab, css, wait }
import ./measuring { scroll_down }
import ./playing { open_game }
import ./samples { learner }

with test_tabs

fn expect_hall_from_top(tab: BrowserTab) {
  wait(1s)
  expect tab.is_visible(css(".hall")) and tab.bounding_box(css(".masthead")).y == 0.0
}

type Way = hall_tab | reload | erase

test "the hall shows from its top after the Hall tab, a reload or Erase" {
  set_time_limit(120s)
  (width, height) = each((390, 664), (375, 553))
  way = each(Way.hall_tab, :reload, :erase)
  tab = open_game(entries: learner(afternoons: 8), is_touch: true)
  tab.resize(width, height)
  tab.click("Report")
  if way == :hall_tab { scroll_down(tab, pixels: 35.0) } else { scroll_down(tab) }
  match way {
    :hall_tab => {
      // A click would scroll the whole tab into view first.
      tab.point_at("Hall", 10.0, tab.bounding_box("Hall").height - 3.0)
      tab.pointer_down()
      tab.pointer_up()
    }
    :reload => tab.reload()
    :erase => {
      tab.click("Start over")
      wait(2s)
      tab.click("Erase")
    }
  }

  expect_hall_from_top(tab)
  for control in ["Hall", "Report", "Start watching"] {
    box = tab.bounding_box(control)
    expect 0.0 <= box.y <= F64(height) - box.height
  }
}

// The keyboard finds every control, even one that's added later, and presses it without scrolling.
test "whichever of the report's controls leads to the hall, it shows from its top" {
  set_time_limit(120s)
  tab = open_game(entries: learner(afternoons: 8), is_touch: true)
  tab.resize(375, 553)
  var ways = 0
  for stop in 0..40 {
    tab.click("Hall")
    tab.click("Report")
    for _ in 0..stop { tab.press("tab") }
    scroll_down(tab)
    is_last = tab.is_focused("Start over")
    tab.press(if stop == 0 { "left" } else { "enter" })
    if is_last {
      tab.press("tab")
      tab.press("enter")
    }

    if not tab.is_visible(css(".report")) {
      expect_hall_from_top(tab)
      ways += 1
    }

    if is_last { break }
  }

  // These are the Hall tab, Back to the hall, four practices, eight looks back and Erase.
  expect ways == 15
}
