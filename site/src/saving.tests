// Play while the browser's storage is full, and after there's room again.
import json
import random
import test_tabs { BrowserTab, css, open_tab }
import ./hall { Desk }
import ./measuring { expect_all_four_in_view, expect_any_roomy_window_fits }
import ./playing {
  erase_in, findings, join_in_new_tab, join_line, join_next, open_at_tea, open_game, saved_diary,
  wait_for_other_tabs, wait_for_tea, warnings,
}
import ./samples { desk_on_afternoon, diary_of, learner }

with test_tabs

// Storage is left full, and the result on show.
fn join_tancred_unsaved() -> BrowserTab {
  tab = open_at_tea()
  tab.set_storage_full(true)
  tab.click("Join Tancred’s line")
  tab.click("Skip")
  tab
}

const pick_notice = "This pick couldn’t be saved on this device."
const erase_notice = "Start over couldn’t be saved on this device, so a reload may undo it."

fn speaks_of_saving(tab: BrowserTab) -> Bool { tab.screen().contains("saved") }

test "a term is saved once there's room, whether or not another tab has saved meanwhile" {
  set_time_limit(120s)
  (has_other_tab, right, lost) = each((true, "3 of 8", "100 min"), (false, "2 of 8", "113 min"))
  tab = join_tancred_unsaved()
  tab.set_storage_full(false)
  if has_other_tab { join_in_new_tab(1).close() }
  for _ in 2..=8 {
    join_next(tab, 0)
    tab.click("Skip")
    expect not speaks_of_saving(tab)
  }

  tab.click("Read your report")
  expect findings(tab) == ["Term 1", "Wanderer of the Hall", right, lost]
  tab.reload()
  expect tab.is_visible("Afternoon 9 of 16")
  tab.click("Report")
  expect findings(tab) == ["Term 1", "Wanderer of the Hall", right, lost]
}

test "unsaved picks go when another tab saves, even one whose race is still running" {
  tab = join_tancred_unsaved()
  join_next(tab, 0)
  tab.click("Skip")
  join_next(tab, 0)
  if each(true, false) { tab.click("Skip") }
  tab.click("Report")
  tab.set_storage_full(false)
  _ = join_in_new_tab(1)
  expect findings(tab)[2..] == ["1 of 1", "0 min"]
  tab.click("Back to the hall")
  expect tab.is_visible("Afternoon 2 of 8") and tab.is_visible("Start watching")
}

test "a tab with an unsaved pick follows another tab's Start over, and saves in the new diary" {
  tab = join_tancred_unsaved()
  tab.set_storage_full(false)
  other = join_in_new_tab(1)
  erase_in(other)
  wait_for_other_tabs()
  expect tab.is_visible("Afternoon 1 of 8") and tab.texts(css(".lane")) == other.texts(css(".lane"))
  tab.click("Report")
  expect tab.is_visible("Play 8 more afternoons to earn your title.")
  tab.click("Back to the hall")
  join_next(tab, 2)
  tab.reload()
  expect tab.is_visible("Afternoon 2 of 8") and saved_diary(tab).seed != 1
}

// If anything else is in the way, pointing either fails or scrolls the page.
fn expect_lanes_uncovered(tab: BrowserTab) {
  for desk in 0..4 {
    lane = css(".desk-{desk}")
    box = tab.bounding_box(lane)
    for (across, down) in [(0.05, 0.1), (0.95, 0.1), (0.5, 0.5), (0.05, 0.9), (0.95, 0.9)] {
      tab.point_at(lane, across * box.width, down * box.height)
    }
  }

  expect tab.bounding_box(css(".masthead")).y == 0.0
}

test "each result says if its pick couldn't be saved, and no notice covers a clerk" {
  set_time_limit(120s)
  phone = (390, 664)
  tab = join_tancred_unsaved()
  tab.resize(phone.0, phone.1)
  expect tab.is_visible("A ghost beat you by 13 minutes") and speaks_of_saving(tab)

  tab.click("Next afternoon")
  expect_lanes_uncovered(tab)
  wait_for_tea()
  expect_all_four_in_view(tab, phone, ["Watch again"], ".join")
  expect_lanes_uncovered(tab)
  join_line(tab, 0)
  expect_all_four_in_view(tab, phone, ["Skip", "Next afternoon"], ".stopwatch")
  expect_lanes_uncovered(tab)
  tab.click("Skip")
  expect tab.is_visible("A ghost beat you by 33 minutes") and tab.is_visible(pick_notice)

  tab.set_storage_full(false)
  join_next(tab, 0)
  tab.click("Skip")
  expect not speaks_of_saving(tab)
  tab.reload()
  expect tab.is_visible("Afternoon 4 of 8")
  tab.click("Report")
  expect findings(tab)[2..] == ["0 of 3", "58 min"]
}

test "the notice leaves room for the race in any window, and for a result's warning" {
  set_time_limit(120s)
  tab = open_at_tea(entries: learner(afternoons: 4))
  tab.set_storage_full(true)
  join_line(tab, desk_on_afternoon(4, :fewest_heads))
  expect tab.is_visible(pick_notice)
  expect_any_roomy_window_fits(tab, ["Skip", "Next afternoon"], ".stopwatch")

  tab.click("Skip")
  expect warnings(tab).size == 1
  for width in [320, 390, 640, 992, 1280] {
    tab.resize(width, 664)
    notice = tab.bounding_box(css(".unsaved"))
    expect 0.0 <= notice.y <= 664.0 - notice.height and not tab.overflows_horizontally(css("html"))
    others = tab.bounding_boxes(css(".announcement h2, .actions button, .lane"))
    expect not others.any(box => box.overlaps(notice))
    expect tab.bounding_box(css(".forming")).y >= notice.y + notice.height - 0.1
  }
}

test "a failed pick's notice stays with its own afternoon" {
  tab = join_tancred_unsaved()
  tab.click("Report")
  tab.click("Look back at afternoon 1")
  expect not speaks_of_saving(tab)
  tab.click("Back to the report")
  tab.click("Practice Head count")
  wait_for_tea()
  join_line(tab, 0)
  tab.click("Skip")
  expect not speaks_of_saving(tab)

  // It's still true when another tab's pick has taken its place.
  tab.set_storage_full(false)
  _ = join_in_new_tab(1)
  tab.click("Report")
  tab.click("Hall")
  expect tab.is_visible("A ghost beat you by 13 minutes") and tab.is_visible(pick_notice)
  tab.click("Next afternoon")
  expect not speaks_of_saving(tab)
}

test "a tab with unsaved picks builds on a save that it missed, and never replaces it" {
  // The saved diary is this one or another, and is behind the tab, level with it or ahead.
  (seed, played) = (u32(each(1, 2)), each(1..4))
  missed = List.filled(played, Desk(1))
  tab = join_tancred_unsaved()
  join_next(tab, 0)
  tab.click("Skip")
  tab.set_storage_full(false)
  tab.store(:local, "diary", json.encode(diary_of(seed, missed)), is_heard: false)
  join_next(tab, 3)

  is_level = seed == 1 and played == 2
  expect saved_diary(tab) == diary_of(seed, if is_level { missed + [3] } else { missed })
  expect tab.is_visible("Afternoon {played + 1} of 8")
  expect tab.is_visible(css(".chosen")) == is_level
}

test "unsaved picks are kept if the saved diary is only removed or damaged" {
  left = each(none, some("\{"))
  tab = join_tancred_unsaved()
  tab.set_storage_full(false)
  tab.store(:local, "diary", left)
  join_next(tab, 0)
  expect saved_diary(tab) == diary_of(1, [2, 0]) and tab.stored(:local, "diary.unread") == left
}

test "a look back at an unsaved pick ends when another tab's save takes its place" {
  tab = join_tancred_unsaved()
  tab.click("Report")
  tab.click("Look back at afternoon 1")
  tab.set_storage_full(false)
  _ = join_in_new_tab(1)
  expect tab.is_visible("Afternoon 1 of 8")
}

type Move = pick | start_over | reload | fill_or_make_room

const moves: List<Move> = [
  :pick, :pick, :pick, :pick, :fill_or_make_room, :fill_or_make_room, :start_over, :reload,
]

// Reads a tab's diary from its report, and leaves it ready to watch.
fn expect_afternoons(tab: BrowserTab, played: Int) {
  tab.click("Report")
  if played > 0 { tab.click("All afternoons") }
  expect tab.texts(css(".stats div:first-child dd")).map(text => text.cut_last(' ').1?.to_int())
    == List.filled(min(played, 1), some(played))
  tab.click("Back to the hall")
  expect tab.is_visible("Afternoon {played + 1} of {played / 8 * 8 + 8}")
}

test "every change is saved and followed by both tabs, or else the player is told" {
  set_time_limit(120s)
  var rng = random.new(each(0..12))
  tabs = [open_game(), open_tab("/")]
  var is_full = true
  tabs[0].set_storage_full(is_full)

  // A diary is known by its picks. Each tab has the saved one, unless its own latest save failed.
  var saved = List<Desk>(), seed = u32(1)
  var held = [saved, saved], has_own_seed = [false, false]
  for _ in 0..12 {
    seat = rng.below(2)
    tab = tabs[seat]
    expect_afternoons(tab, held[seat].size)
    match moves[rng.below(moves.size)] {
      :pick => {
        desk = Desk(rng.below(4))
        join_next(tab, desk)
        expect speaks_of_saving(tab) == is_full
        tab.click("Skip")
        expect speaks_of_saving(tab) == is_full and tab.is_visible(pick_notice) == is_full
        held[seat].push(desk)
      }
      :start_over => {
        if held[seat].is_empty() { continue }
        erase_in(tab)
        expect speaks_of_saving(tab) == is_full and tab.is_visible(erase_notice) == is_full
        held[seat].clear()
        has_own_seed[seat] = true
      }
      :reload => {
        tab.reload()
        held[seat] = saved
        has_own_seed[seat] = false
        continue
      }
      :fill_or_make_room => {
        is_full = not is_full
        tab.set_storage_full(is_full)
        continue
      }
    }

    wait_for_other_tabs()
    if not is_full {
      expect (saved_diary(tab).seed != seed) == has_own_seed[seat]
      seed = saved_diary(tab).seed
      saved = held[seat]
      held = [saved, saved]
      has_own_seed = [false, false]
    }

    expect saved_diary(tab) == diary_of(seed, saved)
  }

  for seat, tab in tabs { expect_afternoons(tab, held[seat].size) }
}
