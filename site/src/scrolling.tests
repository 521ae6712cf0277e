// The hall shows from its top, however far the page had been scrolled.
import test_tabs { BrowserTab, css, wait }
import ./dealer { deal }
import ./measuring { expect_all_four_in_view, scroll_down }
import ./playing { join_line, open_at_tea, open_game, open_report, wait_for_result, wait_for_tea }
import ./samples { learner, term_of }

with test_tabs

fn expect_hall_from_top(tab: BrowserTab) {
  wait(1s)
  expect tab.is_visible(css(".hall")) and tab.bounding_box(css(".masthead")).y == 0.0
}

type Way = hall_tab | reload | erase

test "the hall shows from its top after the Hall tab, a reload or Erase" {
  set_time_limit(120s)
  (width, height) = each((390, 664), (375, 553))
  way = each(Way.hall_tab, :reload, :erase)
  tab = open_game(entries: learner(afternoons: 8), is_touch: true)
  tab.resize(width, height)
  tab.click("Report")
  if way == :hall_tab { scroll_down(tab, pixels: 35.0) } else { scroll_down(tab) }
  match way {
    :hall_tab => {
      // A click would scroll the whole tab into view first.
      tab.point_at("Hall", 10.0, tab.bounding_box("Hall").height - 3.0)
      tab.pointer_down()
      tab.pointer_up()
    }
    :reload => tab.reload()
    :erase => {
      tab.click("Start over")
      wait(2s)
      tab.click("Erase")
    }
  }

  expect_hall_from_top(tab)
  for control in ["Hall", "Report", "Start watching"] {
    box = tab.bounding_box(control)
    expect 0.0 <= box.y <= F64(height) - box.height
  }
}

// The keyboard finds every control, even one that's added later, and presses it without scrolling.
test "whichever of the report's controls leads to the hall, it shows from its top" {
  set_time_limit(120s)
  tab = open_game(entries: learner(afternoons: 8), is_touch: true)
  tab.resize(375, 553)
  var ways = 0
  for stop in 0..40 {
    tab.click("Hall")
    tab.click("Report")
    for _ in 0..stop { tab.press("tab") }
    scroll_down(tab)
    is_last = tab.is_focused("Start over")
    tab.press(if stop == 0 { "left" } else { "enter" })
    if is_last {
      tab.press("tab")
      tab.press("enter")
    }

    if not tab.is_visible(css(".report")) {
      expect_hall_from_top(tab)
      ways += 1
    }

    if is_last { break }
  }

  // These are the Hall tab, Back to the hall, four practices, eight looks back and Erase.
  expect ways == 15
}

test "the next afternoon begins in view, however far the result was scrolled" {
  set_time_limit(120s)
  (size, is_by_key) =
    each(((390, 664), true), ((390, 664), false), ((768, 1024), true), ((900, 664), true))
  tab = open_at_tea()
  tab.resize(size.0, size.1)
  tab.click("Join Maud’s line")
  tab.click("Skip")
  scroll_down(tab)

  // A key presses the button where it is, but a click first scrolls back as far as the button.
  if is_by_key { tab.press("enter") } else { tab.click("Next afternoon") }
  expect tab.is_visible("Afternoon 2 of 8") and tab.bounding_box(css(".masthead")).y == 0.0
  expect_all_four_in_view(tab, size, ["Tea in {deal(1, 1).preview_minutes()} min"], ".join")
}

test "the hall is in view on starting, on watching again and on coming back from the report" {
  set_time_limit(120s)
  tab = open_game(entries: term_of([0]))
  tab.resize(390, 664)
  countdown = "Tea in {deal(1, 1).preview_minutes()} min"
  for (button, controls) in [("Start watching", 1), ("Watch again", 2)] {
    tab.focus(button)
    scroll_down(tab)
    tab.press("enter")
    expect_all_four_in_view(tab, (390, 664), ["Skip", countdown][2 - controls..], ".join")
    wait_for_tea()
  }

  tab.click("Report")
  tab.focus("Back to the hall")
  scroll_down(tab)
  tab.press("enter")
  expect_all_four_in_view(tab, (390, 664), ["Watch again"], ".join")
}

fn expect_preview_in_view(tab: BrowserTab) {
  countdown = tab.texts(css(".countdown"))
  expect countdown.size == 1 and tab.bounding_box(css(".masthead")).y == 0.0
  expect_all_four_in_view(tab, (390, 664), countdown, ".join")
}

test "each practice hall begins in view, however far the report or the result was scrolled" {
  set_time_limit(120s)
  tab = open_report(learner())
  tab.resize(390, 664)
  tab.focus("Practice Head count")
  for round in 1..=4 {
    scroll_down(tab)
    tab.press("enter")
    expect tab.is_visible("Practice {round} of 4")
    expect_preview_in_view(tab)
    wait_for_tea()
    expect_all_four_in_view(tab, (390, 664), ["Watch again"], ".join")
    join_line(tab, 1)
    controls: List<Text> = if round < 4 { ["Skip", "Next hall"] } else { ["Skip"] }
    expect_all_four_in_view(tab, (390, 664), controls, ".stopwatch")
    wait_for_result()
  }

  expect tab.is_focused("Practice again") and not tab.overflows_horizontally(css("html"))
  scroll_down(tab)
  tab.press("enter")
  expect_preview_in_view(tab)
}
