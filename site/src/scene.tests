import test_tabs { BoundingBox, BrowserTab, css }
import ./dealer { deal, longest_queue }
import ./playing { open_at_tea }

with test_tabs

// A wide screen, the narrowest one with cards beside the rooms, and phones both ways up.
const windows = [(1920, 1080), (1280, 720), (992, 900), (844, 390), (390, 800), (320, 568)]

// In pixels. A line of 12-pixel type is about this tall.
const smallest_digit = 13.0

fn encloses(outer: BoundingBox, inner: BoundingBox) -> Bool {
  outer.x <= inner.x
    and inner.x + inner.width <= outer.x + outer.width
    and outer.y <= inner.y
    and inner.y + inner.height <= outer.y + outer.height
}

// `last` is the class of whoever stands behind the petitioners.
fn expect_whole_line_in_view(tab: BrowserTab, desk: Desk, heads: Int, last: Str, width: Int) {
  room = tab.bounding_box(css(".desk-{desk} .room"))
  expect room.x >= 0.0 and room.x + room.width <= F64(width)
  expect encloses(tab.bounding_box(css(".desk-{desk}")), room)

  waiting = ".desk-{desk} .petitioner .walker:not(.gone)"
  people = tab.bounding_boxes(css("{waiting}, .desk-{desk} .{last}"))
  digits = tab.bounding_boxes(css("{waiting} .scroll-count"))
  robes = tab.bounding_boxes(css("{waiting} .robe"))
  expect people.size == heads + 1 and digits.size == heads
  for place, person in people {
    expect encloses(room, person)
    expect place == 0 or person.x > people[place - 1].x
  }

  for place, digit in digits {
    expect digit.height >= smallest_digit and encloses(robes[place], digit)
    for other, person in people { expect digit.overlaps(person) == (other == place) }
  }
}

test "the longest line is wholly in view with the player behind it, and can be read" {
  set_time_limit(120s)
  (width, height) = windows[each(0..windows.size)]
  hall = deal(1, 0)
  expect hall.lines[3].heads() == longest_queue

  tab = open_at_tea()
  tab.resize(width, height)
  expect not tab.overflows_horizontally(css(".ledger, .ledger .took"))
  tab.hover("Join Ysolde’s line")
  expect_whole_line_in_view(tab, 3, longest_queue, "tempted", width)

  // The race begins with each line as it stood at tea, and the result puts them back that way.
  for button in ["Join Ysolde’s line", "Skip"] {
    tab.click(button)
    for desk, line in hall.lines {
      last = if desk == 3 { "player" } else { "ghost-copy" }
      expect_whole_line_in_view(tab, desk, line.heads(), last, width)
    }

    expect not tab.overflows_horizontally(css("html"))
  }
}

test "a wide screen shows all four lines at once" {
  (width, height) = each((1920, 1080), (1280, 720))
  tab = open_at_tea()
  tab.resize(width, height)
  window = BoundingBox { x: 0.0, y: 0.0, width: F64(width), height: F64(height) }
  expect tab.bounding_boxes(css(".lane")).count(lane => encloses(window, lane)) == 4
}
