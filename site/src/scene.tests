import test_tabs { BrowserTab, css, wait }
import ./dealer { deal, longest_queue }
import ./measuring {
  encloses, expect_all_four_in_view, expect_any_roomy_window_fits, expect_whole_line_in_view,
  scroll_down, smallest_digit, window_of,
}
import ./playing { join_line, open_at_tea, open_game, open_report, wait_for_result, wait_for_tea }
import ./samples { learner, term_of }

with test_tabs

// A wide screen, the narrowest one with cards beside the rooms, a short one, a tablet, and phones
// both ways up.
const windows = [
  (1920, 1080), (1280, 720), (992, 900), (900, 664), (768, 1024),
  (844, 390), (390, 800), (390, 664), (320, 568),
]

test "the longest line is wholly in view with the player behind it, and can be read" {
  set_time_limit(120s)
  (width, height) = windows[each(0..windows.size)]
  hall = deal(1, 0)
  expect hall.lines[3].heads() == longest_queue

  tab = open_at_tea()
  tab.resize(width, height)
  expect not tab.overflows_horizontally(css(".ledger, .ledger .took"))

  // A time's box is as tall as its line, but its unit's is as tall as the type.
  expect tab.bounding_box(css(".desk-0 .ledger li:last-child .unit")).height >= smallest_digit
  tab.hover("Join Ysolde’s line")
  expect_whole_line_in_view(tab, 3, longest_queue, "tempted", width)

  // The race begins with each line as it stood at tea, and the result puts them back that way.
  for button in ["Join Ysolde’s line", "Skip"] {
    tab.click(button)
    for desk, line in hall.lines {
      last = if desk == 3 { "player" } else { "ghost-copy" }
      expect_whole_line_in_view(tab, desk, line.heads(), last, width)
    }

    expect not tab.overflows_horizontally(css("html"))
  }
}

test "a wide screen shows all four lines at once" {
  (width, height) = each((1920, 1080), (1280, 720))
  tab = open_at_tea()
  tab.resize(width, height)
  window = window_of((width, height))
  expect tab.bounding_boxes(css(".lane")).count(lane => encloses(window, lane)) == 4
}

test "all four clerks are in view through the preview, tea and the race" {
  set_time_limit(120s)
  size = each((390, 664), (768, 1024), (900, 664))
  tab = open_game()
  tab.resize(size.0, size.1)
  tab.click("Start watching")
  wait(6s)
  expect tab.texts(css(".lane h3")) == ["Osric", "Maud", "Tancred", "Ysolde"]
  expect_all_four_in_view(tab, size, ["Tea in 16 min"], ".join")

  wait(10s)
  expect_all_four_in_view(tab, size, ["Watch again"], ".join")
  for desk, heads in [6, 7, 4, 7] {
    expect_whole_line_in_view(tab, desk, heads, "tempted", size.0)
  }

  tab.click("Join Maud’s line")
  wait(2s)
  expect_all_four_in_view(tab, size, ["Skip", "Next afternoon"], ".stopwatch")
}

test "all four clerks fit any window from 390 by 664, with a mouse or a touch screen" {
  set_time_limit(120s)

  // The eighth afternoon has the longest name and the longest button.
  tab = open_at_tea(entries: term_of(List.filled(7, 0)), is_touch: each(false, true))
  expect_any_roomy_window_fits(tab, ["Watch again"], ".join")
  tab.click("Watch again")
  expect_any_roomy_window_fits(tab, ["Skip", "Tea in 26 min"], ".join")
  tab.click("Skip")
  tab.click("Join Perpetua’s line")
  expect_any_roomy_window_fits(tab, ["Skip", "Read your report"], ".stopwatch")
}

test "the next afternoon begins in view, however far the result was scrolled" {
  set_time_limit(120s)
  (size, is_by_key) =
    each(((390, 664), true), ((390, 664), false), ((768, 1024), true), ((900, 664), true))
  tab = open_at_tea()
  tab.resize(size.0, size.1)
  tab.click("Join Maud’s line")
  tab.click("Skip")
  scroll_down(tab)

  // A key presses the button where it is, but a click first scrolls back as far as the button.
  if is_by_key { tab.press("enter") } else { tab.click("Next afternoon") }
  expect tab.is_visible("Afternoon 2 of 8") and tab.bounding_box(css(".masthead")).y == 0.0
  expect_all_four_in_view(tab, size, ["Tea in {deal(1, 1).preview_minutes()} min"], ".join")
}

test "the hall is in view on starting, on watching again and on coming back from the report" {
  set_time_limit(120s)
  tab = open_game(entries: term_of([0]))
  tab.resize(390, 664)
  countdown = "Tea in {deal(1, 1).preview_minutes()} min"
  for (button, controls) in [("Start watching", 1), ("Watch again", 2)] {
    tab.focus(button)
    scroll_down(tab)
    tab.press("enter")
    expect_all_four_in_view(tab, (390, 664), ["Skip", countdown][2 - controls..], ".join")
    wait_for_tea()
  }

  tab.click("Report")
  tab.focus("Back to the hall")
  scroll_down(tab)
  tab.press("enter")
  expect_all_four_in_view(tab, (390, 664), ["Watch again"], ".join")
}

fn expect_preview_in_view(tab: BrowserTab) {
  countdown = tab.texts(css(".countdown"))
  expect countdown.size == 1 and tab.bounding_box(css(".masthead")).y == 0.0
  expect_all_four_in_view(tab, (390, 664), countdown, ".join")
}

test "each practice hall begins in view, however far the report or the result was scrolled" {
  set_time_limit(120s)
  tab = open_report(learner())
  tab.resize(390, 664)
  tab.focus("Practice Head count")
  for round in 1..=4 {
    scroll_down(tab)
    tab.press("enter")
    expect tab.is_visible("Practice {round} of 4")
    expect_preview_in_view(tab)
    wait_for_tea()
    expect_all_four_in_view(tab, (390, 664), ["Watch again"], ".join")
    join_line(tab, 1)
    controls: List<Text> = if round < 4 { ["Skip", "Next hall"] } else { ["Skip"] }
    expect_all_four_in_view(tab, (390, 664), controls, ".stopwatch")
    wait_for_result()
  }

  expect tab.is_focused("Practice again") and not tab.overflows_horizontally(css("html"))
  scroll_down(tab)
  tab.press("enter")
  expect_preview_in_view(tab)
}

test "a practice's longer masthead leaves room for all four clerks, on a touch screen too" {
  set_time_limit(120s)
  tab = open_game(entries: term_of([0]), is_touch: true)
  tab.click("Report")
  tab.click("Practice Scroll count")
  wait_for_tea()
  expect_any_roomy_window_fits(tab, ["Watch again"], ".join")
}
