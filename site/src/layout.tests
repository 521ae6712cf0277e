// What fits in the window, in the hall and in the report.
import test_tabs { BrowserTab, css, wait }
import ./dealer { deal }
import ./diary { Entry }
import ./lure { Lure }
import ./measuring {
  encloses, expect_all_four_in_view, expect_any_roomy_window_fits, expect_report_top_in_view,
  expect_whole_line_in_view, window_of,
}
import ./playing { findings, open_at_tea, open_game, wait_for_tea }
import ./samples { learner, saved_entry, term_of }

with test_tabs

test "a phone gives each line its whole width" {
  tab = open_at_tea()
  tab.resize(390, 800)
  expect tab.bounding_box(css(".desk-0 .room")).width > 350.0
  expect not tab.overflows_horizontally(css("html"))
}

test "a wide screen shows all four lines at once" {
  (width, height) = each((1920, 1080), (1280, 720))
  tab = open_at_tea()
  tab.resize(width, height)
  window = window_of((width, height))
  expect tab.bounding_boxes(css(".lane")).count(lane => encloses(window, lane)) == 4
}

test "all four clerks are in view through the preview, tea and the race" {
  set_time_limit(120s)
  size = each((390, 664), (768, 1024), (900, 664))
  tab = open_game()
  tab.resize(size.0, size.1)
  tab.click("Start watching")
  wait(6s)
  expect tab.texts(css(".lane h3")) == ["Osric", "Maud", "Tancred", "Ysolde"]
  expect_all_four_in_view(tab, size, ["Tea in 16 min"], ".join")

  wait(10s)
  expect_all_four_in_view(tab, size, ["Watch again"], ".join")
  for desk, heads in [6, 7, 4, 7] {
    expect_whole_line_in_view(tab, desk, heads, "tempted", size.0)
  }

  tab.click("Join Maud’s line")
  wait(2s)
  expect_all_four_in_view(tab, size, ["Skip", "Next afternoon"], ".stopwatch")
}

test "all four clerks fit any window from 390 by 664, with a mouse or a touch screen" {
  set_time_limit(120s)

  // The eighth afternoon has the longest name and the longest button.
  tab = open_at_tea(entries: term_of(List.filled(7, 0)), is_touch: each(false, true))
  expect_any_roomy_window_fits(tab, ["Watch again"], ".join")
  tab.click("Watch again")
  expect_any_roomy_window_fits(tab, ["Skip", "Tea in 26 min"], ".join")
  tab.click("Skip")
  tab.click("Join Perpetua’s line")
  expect_any_roomy_window_fits(tab, ["Skip", "Read your report"], ".stopwatch")
}

test "a practice's longer masthead leaves room for all four clerks, on a touch screen too" {
  set_time_limit(120s)
  tab = open_game(entries: term_of([0]), is_touch: true)
  tab.click("Report")
  tab.click("Practice Scroll count")
  wait_for_tea()
  expect_any_roomy_window_fits(tab, ["Watch again"], ".join")
}

test "the title and Back to the hall are in view with no afternoons, a warning or 4,000" {
  set_time_limit(120s)

  // Three habits tie over these 4,000 afternoons, which makes the longest title.
  tied = [Lure.fewest_scrolls, :moved_last, :dark_horse].flat_map(
    lure => List.filled(8, saved_entry(lure, :fewest_heads))
  )
  longest = tied.repeat(166) + term_of([0, 0, 1, 1, 2, 2, 3, 3]).repeat(2)
  entries = [learner(afternoons: 0), learner(afternoons: 6), longest][each(0..3)]
  tab = open_game(entries: entries, is_touch: true)
  for (width, height) in [(390, 664), (1280, 800)] {
    tab.resize(width, height)
    tab.click("Report")
    expect_report_top_in_view(tab, (width, height))
    if not entries.is_empty() {
      tab.click("All afternoons")
      expect_report_top_in_view(tab, (width, height))
    }

    tab.click("Back to the hall")
  }
}

// A table scrolls in a box of its own, and a cell cuts off what spills out of it.
fn expect_nothing_sideways(tab: BrowserTab, width: Int) {
  expect not tab.overflows_horizontally(css("html, .parchment, .data-table, td, th, nav"))
  for box in tab.bounding_boxes(css(".parchment :is(button, table)")) {
    expect 0.0 <= box.x and box.x + box.width <= F64(width)
  }
}

test "the report needs no sideways scrolling on a phone, even with long numbers and titles" {
  set_time_limit(120s)

  // The last term names two habits, and only its last afternoon can be looked back at.
  tied = [Lure.moved_last, :dark_horse].flat_map(
    lure => List.filled(3, saved_entry(lure, :fewest_heads))
  )
  last = Entry(deal(1, 3999), 0)
  entries = term_of(List.filled(8, 1)).repeat(499)
    + tied
    + [saved_entry(:fewest_heads, :fewest_heads), last]
  tab = open_game(entries: entries, is_touch: each(false, true))
  tab.click("Report")
  expect findings(tab)[1] == "Chaser of Motion and Backer of Dark Horses"
  for scope in ["Term 500", "All afternoons"] {
    tab.click(scope)
    for width in [320, 360, 390, 430] {
      tab.resize(width, 664)
      expect_nothing_sideways(tab, width)
    }
  }
}
