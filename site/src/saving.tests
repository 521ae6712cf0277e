// A tab's own saves: while the browser's storage is full, and after there's room again.
import test_tabs { BrowserTab, css }
import ./measuring { expect_all_four_in_view, expect_any_roomy_window_fits }
import ./playing {
  findings, join_in_new_tab, join_line, join_next, join_tancred_unsaved, open_at_tea, pick_notice,
  saved_diary, speaks_of_saving, wait_for_tea, warnings,
}
import ./samples { desk_on_afternoon, diary_of, learner }

with test_tabs

test "a reload in the middle of a race doesn't give a second try" {
  tab = open_at_tea()
  tab.click("Join Osric’s line")
  tab.reload()
  expect tab.is_visible("Bertram") and tab.is_visible("Start watching")
}

test "the game goes on when nothing can be saved" {
  tab = open_at_tea()
  tab.set_storage_full(true)
  tab.click("Join Maud’s line")
  tab.click("Skip")
  tab.click("Next afternoon")
  expect tab.is_visible("Bertram")
}

test "a term is saved once there's room, whether or not another tab has saved meanwhile" {
  set_time_limit(120s)
  (has_other_tab, right, lost) = each((true, "3 of 8", "100 min"), (false, "2 of 8", "113 min"))
  tab = join_tancred_unsaved()
  tab.set_storage_full(false)
  if has_other_tab { join_in_new_tab(1).close() }
  for _ in 2..=8 {
    join_next(tab, 0)
    tab.click("Skip")
    expect not speaks_of_saving(tab)
  }

  tab.click("Read your report")
  expect findings(tab) == ["Term 1", "Wanderer of the Hall", right, lost]
  tab.reload()
  expect tab.is_visible("Afternoon 9 of 16")
  tab.click("Report")
  expect findings(tab) == ["Term 1", "Wanderer of the Hall", right, lost]
}

// If anything else is in the way, pointing either fails or scrolls the page.
fn expect_lanes_uncovered(tab: BrowserTab) {
  for desk in 0..4 {
    lane = css(".desk-{desk}")
    box = tab.bounding_box(lane)
    for (across, down) in [(0.05, 0.1), (0.95, 0.1), (0.5, 0.5), (0.05, 0.9), (0.95, 0.9)] {
      tab.point_at(lane, across * box.width, down * box.height)
    }
  }

  expect tab.bounding_box(css(".masthead")).y == 0.0
}

test "each result says if its pick couldn't be saved, and no notice covers a clerk" {
  set_time_limit(120s)
  phone = (390, 664)
  tab = join_tancred_unsaved()
  tab.resize(phone.0, phone.1)
  expect tab.is_visible("A ghost beat you by 13 minutes") and speaks_of_saving(tab)

  tab.click("Next afternoon")
  expect_lanes_uncovered(tab)
  wait_for_tea()
  expect_all_four_in_view(tab, phone, ["Watch again"], ".join")
  expect_lanes_uncovered(tab)
  join_line(tab, 0)
  expect_all_four_in_view(tab, phone, ["Skip", "Next afternoon"], ".stopwatch")
  expect_lanes_uncovered(tab)
  tab.click("Skip")
  expect tab.is_visible("A ghost beat you by 33 minutes") and tab.is_visible(pick_notice)

  tab.set_storage_full(false)
  join_next(tab, 0)
  tab.click("Skip")
  expect not speaks_of_saving(tab)
  tab.reload()
  expect tab.is_visible("Afternoon 4 of 8")
  tab.click("Report")
  expect findings(tab)[2..] == ["0 of 3", "58 min"]
}

test "the notice leaves room for the race in any window, and for a result's warning" {
  set_time_limit(120s)
  tab = open_at_tea(entries: learner(afternoons: 4))
  tab.set_storage_full(true)
  join_line(tab, desk_on_afternoon(4, :fewest_heads))
  expect tab.is_visible(pick_notice)
  expect_any_roomy_window_fits(tab, ["Skip", "Next afternoon"], ".stopwatch")

  tab.click("Skip")
  expect warnings(tab).size == 1
  for width in [320, 390, 640, 992, 1280] {
    tab.resize(width, 664)
    notice = tab.bounding_box(css(".unsaved"))
    expect 0.0 <= notice.y <= 664.0 - notice.height and not tab.overflows_horizontally(css("html"))
    others = tab.bounding_boxes(css(".announcement h2, .actions button, .lane"))
    expect not others.any(box => box.overlaps(notice))
    expect tab.bounding_box(css(".forming")).y >= notice.y + notice.height - 0.1
  }
}

test "a failed pick's notice stays with its own afternoon" {
  tab = join_tancred_unsaved()
  tab.click("Report")
  tab.click("Look back at afternoon 1")
  expect not speaks_of_saving(tab)
  tab.click("Back to the report")
  tab.click("Practice Head count")
  wait_for_tea()
  join_line(tab, 0)
  tab.click("Skip")
  expect not speaks_of_saving(tab)

  // It's still true when another tab's pick has taken its place.
  tab.set_storage_full(false)
  _ = join_in_new_tab(1)
  tab.click("Report")
  tab.click("Hall")
  expect tab.is_visible("A ghost beat you by 13 minutes") and tab.is_visible(pick_notice)
  tab.click("Next afternoon")
  expect not speaks_of_saving(tab)
}

test "unsaved picks are kept if the saved diary is only removed or damaged" {
  left = each(none, some("\{"))
  tab = join_tancred_unsaved()
  tab.set_storage_full(false)
  tab.store(:local, "diary", left)
  join_next(tab, 0)
  expect saved_diary(tab) == diary_of(1, [2, 0]) and tab.stored(:local, "diary.unread") == left
}
