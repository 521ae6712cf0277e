// The picture of a line.
import test_tabs { css }
import ./dealer { deal, longest_queue }
import ./measuring { expect_whole_line_in_view, smallest_digit }
import ./playing { open_at_tea, wait_for_race_minute, wait_for_result }

with test_tabs

// A wide screen, the narrowest one with cards beside the rooms, a short one, a tablet, and phones
// both ways up.
const windows = [
  (1920, 1080), (1280, 720), (992, 900), (900, 664), (768, 1024),
  (844, 390), (390, 800), (390, 664), (320, 568),
]

test "the longest line is wholly in view with the player behind it, and can be read" {
  set_time_limit(120s)
  (width, height) = windows[each(0..windows.size)]
  hall = deal(1, 0)
  expect hall.lines[3].heads() == longest_queue

  tab = open_at_tea()
  tab.resize(width, height)
  expect not tab.overflows_horizontally(css(".ledger, .ledger .took"))

  // A time's box is as tall as its line, but its unit's is as tall as the type.
  expect tab.bounding_box(css(".desk-0 .ledger li:last-child .unit")).height >= smallest_digit
  tab.hover("Join Ysolde’s line")
  expect_whole_line_in_view(tab, 3, longest_queue, "tempted", width)

  // The race begins with each line as it stood at tea, and the result puts them back that way.
  for button in ["Join Ysolde’s line", "Skip"] {
    tab.click(button)
    for desk, line in hall.lines {
      last = if desk == 3 { "player" } else { "ghost-copy" }
      expect_whole_line_in_view(tab, desk, line.heads(), last, width)
    }

    expect not tab.overflows_horizontally(css("html"))
  }
}

test "a picture is described by who's left in its line, and a result's by who waited at tea" {
  tab = open_at_tea()
  mauds = css(".desk-1 .scene")
  tab.click("Join Tancred’s line")
  wait_for_race_minute(tab, 36)
  expect tab.name_of(mauds) == "Scrolls carried, from the front: 2"
  wait_for_race_minute(tab, 37)
  expect tab.name_of(mauds) == "Every petitioner has been heard."
  wait_for_result()
  expect tab.name_of(mauds) == "Scrolls carried, from the front: 1, 1, 1, 1, 1, 1, 2"
}
