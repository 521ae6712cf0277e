// A double click mustn't press whatever appears under it. Start over is in erasing.tests.
import test_tabs { BoundingBox, BrowserTab, css, wait }
import ./measuring { expect_report_top_in_view }
import ./playing { findings, join_fewest_heads, open_at_tea, open_game, watch_until_tea }
import ./samples { learner, term_of }

with test_tabs

// Returns false unless the second press comes down within `next`, which the first will put there.
fn double_click_foot(tab: BrowserTab, target: Str, next: BoundingBox) -> Bool {
  box = tab.bounding_box(target)
  (x, y) = (box.width / 2.0, box.height - 3.0)
  tab.point_at(target, x, y)
  tab.double_click(target)
  wait(1s)
  next.overlaps(BoundingBox { x: box.x + x, y: box.y + y, width: 1.0, height: 1.0 })
}

test "a double click on Back to the hall doesn't pick the line that appears under it" {
  set_time_limit(120s)

  // A touch screen's taller button reaches down to the first lane.
  tab = open_game(entries: term_of([0]), is_touch: true)
  tab.resize(390, 664)
  watch_until_tea(tab)
  lane = tab.bounding_box(css(".desk-0"))
  tab.click("Report")
  expect double_click_foot(tab, "Back to the hall", lane)
  expect tab.is_visible("Tea break. Pick your line!")
}

test "Read your report opens on the title and Back to the hall, even by a double click" {
  set_time_limit(120s)
  tab = open_at_tea(entries: learner(afternoons: 7), is_touch: true)
  join_fewest_heads(tab)
  tab.click("Skip")
  tab.click("Report")

  // The widths are on both sides of each change of layout. In some, one button covers the other.
  var covered = 0
  for width in [1280, 992, 991, 768, 640, 639, 390] {
    tab.resize(width, 664)
    way_back = tab.bounding_box("Back to the hall")
    tab.click("Hall")
    if double_click_foot(tab, "Read your report", way_back) { covered += 1 }
    expect findings(tab) == ["Term 1", "Counter of Heads", "2 of 8", "95 min", "Head count"]
    expect_report_top_in_view(tab, (width, 664))
  }

  expect covered > 0
  tab.click("Back to the hall")
  expect tab.is_visible("Afternoon 9 of 16") and tab.is_visible("Start watching")
}
