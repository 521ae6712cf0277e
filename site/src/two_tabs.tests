// Two tabs that share one diary, while saves work and when they fail. What another tab does to a
// term, a warning, a look back or a practice is tested with that. saving_model.tests plays at
// random.
import json
import test_tabs { BrowserTab, css, open_tab, wait }
import ./diary { Diary }
import ./hall { Desk }
import ./playing {
  erase_in, erase_in_new_tab, erase_notice, findings, join_in_new_tab, join_next,
  join_tancred_unsaved, open_at_tea, open_game, pick_notice, saved_diary, speaks_of_saving,
  wait_for_other_tabs, wait_for_result, watch_until_tea,
}
import ./samples { diary_of, term_of }

with test_tabs

test "two tabs that open before anything is saved end up with one diary" {
  (first, second) = (open_tab("/"), open_tab("/"))
  first.click("Start watching")
  watch_until_tea(second)
  first.click("Join Osric’s line")
  wait_for_other_tabs()
  expect second.is_visible("Afternoon 2 of 8")
  first.reload()
  expect queues(first) == queues(second)
}

test "an afternoon that's played in one tab is gone from the other" {
  first = open_at_tea()
  second = join_in_new_tab(1)
  expect first.is_visible("Bertram") and first.is_visible("Start watching")
  expect second.is_visible("You join Maud’s line")
}

test "a result stays on show while another tab plays on" {
  first = open_at_tea()
  first.click("Join Maud’s line")
  first.click("Skip")
  expect join_in_new_tab(0).is_visible("You join Bertram’s line")
  expect first.is_visible("You picked the quickest line!") and first.is_visible("Afternoon 1 of 8")
  first.click("Next afternoon")
  expect first.is_visible("Afternoon 3 of 8")
}

fn queues(tab: BrowserTab) -> List<Text> { tab.texts(css(".scroll-count")) }

test "starting over in one tab ends the other's afternoon, however far it has got" {
  presses = each(0..3)
  first = open_at_tea(entries: term_of([0]))
  for button in ["Join Bertram’s line", "Skip"][..presses] { first.click(button) }
  expect first.count(css(".stopwatch")) == [0, 4, 4][presses]
  expect first.count(css(".sum")) == [0, 0, 4][presses]

  second = erase_in_new_tab()
  expect first.is_visible("Afternoon 1 of 8") and first.is_visible("Start watching")
  expect queues(first) == queues(second)

  // The erased afternoon's clock has stopped, and the next pick goes in the new diary.
  wait(1m)
  watch_until_tea(first)
  first.click("Join Osric’s line")
  expect saved_diary(second).seed != 1 and saved_diary(second).entries.size == 1
}

test "a tab that missed another's save can't change it" {
  // The other tab has either played this afternoon or started over.
  newer = each(Diary { seed: 1, entries: term_of([3]) }, Diary { seed: 2 })
  tab = open_at_tea()
  tab.store(:local, "diary", json.encode(newer), is_heard: false)
  tab.click("Join Maud’s line")
  wait_for_other_tabs()
  expect saved_diary(tab) == newer
}

test "a tab that missed another's pick doesn't announce a win that isn't counted" {
  tab = open_at_tea()
  tab.store(:local, "diary", json.encode(Diary { seed: 1, entries: term_of([3]) }), is_heard: false)
  tab.click("Join Maud’s line")
  wait_for_result()
  expect tab.texts(css(".announcement h2")) == ["Always in the wrong line?"]
  expect tab.is_visible("Afternoon 2 of 8")
}

test "a race is run exactly when its pick is saved, whatever the tab has missed" {
  // The saved diary is this one or another, and is behind the tab, level with it or ahead.
  (seed, played) = (u32(each(1, 2)), each(0..4))
  missed = Diary { seed, entries: term_of(List.filled(played, 0)) }
  tab = open_at_tea(entries: term_of([0]))
  tab.store(:local, "diary", json.encode(missed), is_heard: false)
  tab.click("Join Bertram’s line")
  wait_for_other_tabs()

  is_saved = saved_diary(tab) != missed
  expect is_saved == (seed == 1 and played == 1)
  expect tab.is_visible("You join Bertram’s line") == is_saved
  expect tab.is_visible("Afternoon {played + 1} of 8")
}

test "unsaved picks go when another tab saves, even one whose race is still running" {
  tab = join_tancred_unsaved()
  join_next(tab, 0)
  tab.click("Skip")
  join_next(tab, 0)
  if each(true, false) { tab.click("Skip") }
  tab.click("Report")
  tab.set_storage_full(false)
  _ = join_in_new_tab(1)
  expect findings(tab)[2..] == ["1 of 1", "0 min"]
  tab.click("Back to the hall")
  expect tab.is_visible("Afternoon 2 of 8") and tab.is_visible("Start watching")
}

test "when both tabs have an unsaved pick, the next to save wins, and the other keeps its result" {
  (first, second) = (open_at_tea(), open_tab("/"))
  watch_until_tea(second)
  first.set_storage_full(true)
  first.click("Join Tancred’s line")
  second.click("Join Maud’s line")
  wait_for_result()
  first.set_storage_full(false)
  join_next(first, 0)
  wait_for_other_tabs()
  expect second.is_visible("You picked the quickest line!") and second.is_visible(pick_notice)

  result = second.screen()
  second.click("Report")
  expect findings(second)[2..] == ["0 of 2", "46 min"]
  second.click("Hall")
  expect second.screen() == result
  second.click("Next afternoon")
  expect second.is_visible("Afternoon 3 of 8") and not speaks_of_saving(second)
}

test "a tab with an unsaved pick follows another tab's Start over, and saves in the new diary" {
  tab = join_tancred_unsaved()
  tab.set_storage_full(false)
  other = join_in_new_tab(1)
  erase_in(other)
  wait_for_other_tabs()
  expect tab.is_visible("Afternoon 1 of 8") and tab.texts(css(".lane")) == other.texts(css(".lane"))
  tab.click("Report")
  expect tab.is_visible("Play 8 more afternoons to earn your title.")
  tab.click("Back to the hall")
  join_next(tab, 2)
  tab.reload()
  expect tab.is_visible("Afternoon 2 of 8") and saved_diary(tab).seed != 1
}

test "a tab with unsaved picks builds on a save that it missed, and never replaces it" {
  // The saved diary is this one or another, and is behind the tab, level with it or ahead.
  (seed, played) = (u32(each(1, 2)), each(1..4))
  missed = List.filled(played, Desk(1))
  tab = join_tancred_unsaved()
  join_next(tab, 0)
  tab.click("Skip")
  tab.set_storage_full(false)
  tab.store(:local, "diary", json.encode(diary_of(seed, missed)), is_heard: false)
  join_next(tab, 3)

  is_level = seed == 1 and played == 2
  expect saved_diary(tab) == diary_of(seed, if is_level { missed + [3] } else { missed })
  expect tab.is_visible("Afternoon {played + 1} of 8")
  expect tab.is_visible(css(".chosen")) == is_level
}

test "a look back at an unsaved pick ends when another tab's save takes its place" {
  tab = join_tancred_unsaved()
  tab.click("Report")
  tab.click("Look back at afternoon 1")
  tab.set_storage_full(false)
  _ = join_in_new_tab(1)
  expect tab.is_visible("Afternoon 1 of 8")
}

test "a Start over that couldn't be saved is undone by another tab's save, and its notice goes" {
  tab = open_game(entries: term_of([0]))
  tab.set_storage_full(true)
  erase_in(tab)
  expect tab.is_visible("Afternoon 1 of 8") and tab.is_visible(erase_notice)
  tab.set_storage_full(false)
  _ = join_in_new_tab(0)
  expect tab.is_visible("Afternoon 3 of 8") and not speaks_of_saving(tab)
}

test "a Start over that couldn't be saved isn't undone by an earlier save that the tab missed" {
  tab = open_game(entries: term_of([0]))
  tab.store(:local, "diary", json.encode(diary_of(1, [0, 0])), is_heard: false)
  tab.set_storage_full(true)
  erase_in(tab)
  tab.set_storage_full(false)
  join_next(tab, 0)
  expect saved_diary(tab).seed != 1 and saved_diary(tab).entries.size == 1
}
