// Checks of where things are in the window, for the page tests to share.
import test_tabs { BoundingBox, BrowserTab, css, wait }
import ./hall { Desk }

pub fn window_of(size: (Int, Int)) -> BoundingBox {
  BoundingBox { x: 0.0, y: 0.0, width: F64(size.0), height: F64(size.1) }
}

pub fn encloses(outer: BoundingBox, inner: BoundingBox) -> Bool {
  outer.x <= inner.x
    and inner.x + inner.width <= outer.x + outer.width
    and outer.y <= inner.y
    and inner.y + inner.height <= outer.y + outer.height
}

// Boxes that only touch don't count, even if their edges were rounded differently.
fn any_overlap(boxes: [BoundingBox]) -> Bool {
  for index, box in boxes {
    inside = BoundingBox {
      x: box.x + 0.1,
      y: box.y + 0.1,
      width: box.width - 0.2,
      height: box.height - 0.2,
    }

    if boxes[..index].any(earlier => earlier.overlaps(inside)) { return true }
  }

  false
}

// In pixels. A line of 12-pixel type is about this tall.
pub const smallest_digit = 13.0

// `last` is the class of whoever stands behind the petitioners.
pub fn expect_whole_line_in_view(tab: BrowserTab, desk: Desk, heads: Int, last: Str, width: Int) {
  room = tab.bounding_box(css(".desk-{desk} .room"))
  expect room.x >= 0.0 and room.x + room.width <= F64(width)
  expect encloses(tab.bounding_box(css(".desk-{desk}")), room)

  waiting = ".desk-{desk} .petitioner .walker:not(.gone)"
  people = tab.bounding_boxes(css("{waiting}, .desk-{desk} .{last}"))
  digits = tab.bounding_boxes(css("{waiting} .scroll-count"))
  robes = tab.bounding_boxes(css("{waiting} .robe"))
  expect people.size == heads + 1 and digits.size == heads
  for place, person in people {
    expect encloses(room, person)
    expect place == 0 or person.x > people[place - 1].x
  }

  for place, digit in digits {
    expect digit.height >= smallest_digit and encloses(robes[place], digit)
    for other, person in people { expect digit.overlaps(person) == (other == place) }
  }
}

// `controls` is what the announcement offers, and `ends` is what each lane ends with.
pub fn expect_all_four_in_view(tab: BrowserTab, size: (Int, Int), controls: List<Text>, ends: Str) {
  expect tab.texts(css(".actions > *")) == controls
  announced = tab.bounding_boxes(css(".announcement > *, .actions > *"))
  lanes = tab.bounding_boxes(css(".lane"))
  expect lanes.size == 4 and (announced + lanes).all(box => encloses(window_of(size), box))
  expect not any_overlap(announced + lanes)

  // A lane cuts off whatever spills out of it.
  parts = tab.bounding_boxes(css(".lane :is(h3, .ledger, .room, {ends})"))
  expect parts.size == 16 and not any_overlap(parts)
  for index, part in parts { expect encloses(lanes[index / 4], part) }
}

// The widths are on both sides of each change of layout, and the heights take the picture from its
// smallest to its largest.
const roomy_widths = [390, 500, 639, 640, 991, 992, 1920]
const roomy_heights = [664, 720, 830, 950]

pub fn expect_any_roomy_window_fits(tab: BrowserTab, controls: List<Text>, ends: Str) {
  for width in roomy_widths {
    for height in roomy_heights {
      tab.resize(width, height)
      expect_all_four_in_view(tab, (width, height), controls, ends)
    }
  }
}

// The report's top is what it's on, its title and the way back.
pub fn expect_report_top_in_view(tab: BrowserTab, size: (Int, Int)) {
  for target in [css(".scope"), css(".report h2"), "Back to the hall"] {
    expect encloses(window_of(size), tab.bounding_box(target))
  }
}

// By default this goes to the foot of the page.
pub fn scroll_down(tab: BrowserTab, pixels: F64 = 5000.0) {
  tab.scroll_by(css(".masthead"), 0.0, pixels)
  wait(1s)
  expect tab.bounding_box(css(".masthead")).y < 0.0
}
