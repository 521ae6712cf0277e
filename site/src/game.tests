import json
import random
import test_tabs { BrowserTab, css, open_tab, wait }
import ./dealer
import ./playing {
  erase_in, erase_in_new_tab, join_in_new_tab, join_line, open_at_tea, open_game, open_on_text,
  saved_diary, wait_for_other_tabs, wait_for_result, wait_for_tea, watch_until_tea,
}
import ./samples { entry_json, term_of }

with test_tabs

test "a reload in the middle of a race doesn't give a second try" {
  tab = open_at_tea()
  tab.click("Join Osric’s line")
  tab.reload()
  expect tab.is_visible("Bertram") and tab.is_visible("Start watching")
}

test "an afternoon that's played in one tab is gone from the other" {
  first = open_at_tea()
  second = join_in_new_tab(1)
  expect first.is_visible("Bertram") and first.is_visible("Start watching")
  expect second.is_visible("You join Maud’s line")
}

test "the game goes on when nothing can be saved" {
  tab = open_at_tea()
  tab.set_storage_full(true)
  tab.click("Join Maud’s line")
  tab.click("Skip")
  tab.click("Next afternoon")
  expect tab.is_visible("Bertram")
}

test "a diary that can't be read gives way to a new one" {
  tab = open_on_text(`{"seed":1,"entries":[{"followed":"luck"}]}`)
  expect tab.is_visible("Osric") and tab.is_visible("Start watching")
}

const loss_notice = "Your saved afternoons couldn’t be read, so a new diary begins."
const torn_diary = `{"seed":1,"entries":[{"followed"`

test "a lost diary is announced until watching starts, and its text is kept" {
  old_text = each(torn_diary, "", "null", `{"seed":-1}`)
  tab = open_on_text(old_text)
  expect tab.is_visible("Afternoon 1 of 8") and tab.is_visible(loss_notice)
  wait(1m)
  tab.click("Report")
  tab.click("Back to the hall")
  expect tab.is_visible(loss_notice)

  tab.click("Start watching")
  expect not tab.is_visible(loss_notice)
  wait_for_tea()
  tab.click("Join Maud’s line")
  tab.reload()
  expect tab.is_visible("Afternoon 2 of 8") and not tab.is_visible(loss_notice)
  expect tab.stored(:local, "diary.unread") == old_text
}

test "a first visit and a readable diary announce no loss" {
  tab = open_tab("/")
  expect tab.is_visible("Start watching") and not tab.is_visible(loss_notice)
  tab.store(:local, "diary", json.encode(Diary { seed: 1, entries: term_of(each([], [0])) }))
  tab.reload()
  expect tab.is_visible("Start watching") and not tab.is_visible(loss_notice)
}

test "a loss isn't announced again when the new diary can't be saved" {
  tab = open_on_text(torn_diary)
  tab.set_storage_full(true)
  watch_until_tea(tab)
  tab.click("Join Maud’s line")
  tab.click("Skip")
  tab.click("Report")
  tab.click("Back to the hall")
  expect tab.is_visible("Start watching") and not tab.is_visible(loss_notice)
  expect tab.stored(:local, "diary") == torn_diary
}

test "a loss is no longer announced once another tab has begun the new diary" {
  (first, second) = (open_on_text(torn_diary), open_tab("/"))
  watch_until_tea(second)
  expect first.is_visible(loss_notice)
  second.click("Join Maud’s line")
  wait_for_other_tabs()
  expect first.is_visible("Afternoon 2 of 8") and not first.is_visible(loss_notice)
}

test "a diary with a right pick that lost time is set aside, and isn't reported" {
  tab = open_on_text(`{"seed":1,"entries":[` + entry_json(:moved_last, :moved_last, 30) + "]}")
  tab.click("Report")
  expect tab.texts(css(".stats dd")) == ["1 of 1", "0 min"]

  damaged = `{"seed":1,"entries":[` + entry_json(:moved_last, :moved_last, 50) + "]}"
  tab.store(:local, "diary", damaged)
  tab.reload()
  expect tab.is_visible(loss_notice)
  tab.click("Report")
  expect tab.count(css(".stats dd")) == 0
  expect tab.is_visible("Play 8 more afternoons to earn your title.")

  tab.click("Back to the hall")
  watch_until_tea(tab)
  tab.click("Join Maud’s line")
  expect tab.stored(:local, "diary.unread") == damaged
}

fn queues(tab: BrowserTab) -> List<Text> { tab.texts(css(".scroll-count")) }

test "starting over in one tab ends the other's afternoon, however far it has got" {
  presses = each(0..3)
  first = open_at_tea(entries: term_of([0]))
  for button in ["Join Bertram’s line", "Skip"][..presses] { first.click(button) }
  expect first.count(css(".stopwatch")) == [0, 4, 4][presses]
  expect first.count(css(".sum")) == [0, 0, 4][presses]

  second = erase_in_new_tab()
  expect first.is_visible("Afternoon 1 of 8") and first.is_visible("Start watching")
  expect queues(first) == queues(second)

  // The erased afternoon's clock has stopped, and the next pick goes in the new diary.
  wait(1m)
  watch_until_tea(first)
  first.click("Join Osric’s line")
  expect saved_diary(second).seed != 1 and saved_diary(second).entries.size == 1
}

test "a result stays on show while another tab plays on" {
  first = open_at_tea()
  first.click("Join Maud’s line")
  first.click("Skip")
  expect join_in_new_tab(0).is_visible("You join Bertram’s line")
  expect first.is_visible("You picked the quickest line!") and first.is_visible("Afternoon 1 of 8")
  first.click("Next afternoon")
  expect first.is_visible("Afternoon 3 of 8")
}

test "a tab that missed another's save can't change it" {
  // The other tab has either played this afternoon or started over.
  newer = each(Diary { seed: 1, entries: term_of([3]) }, Diary { seed: 2 })
  tab = open_at_tea()
  tab.store(:local, "diary", json.encode(newer), is_heard: false)
  tab.click("Join Maud’s line")
  wait_for_other_tabs()
  expect saved_diary(tab) == newer
}

test "a tab that missed another's pick doesn't announce a win that isn't counted" {
  tab = open_at_tea()
  tab.store(:local, "diary", json.encode(Diary { seed: 1, entries: term_of([3]) }), is_heard: false)
  tab.click("Join Maud’s line")
  wait_for_result()
  expect tab.texts(css(".announcement h2")) == ["Always in the wrong line?"]
  expect tab.is_visible("Afternoon 2 of 8")
}

test "a race is run exactly when its pick is saved, whatever the tab has missed" {
  // The saved diary is this one or another, and is behind the tab, level with it or ahead.
  (seed, played) = (u32(each(1, 2)), each(0..4))
  missed = Diary { seed, entries: term_of(List.filled(played, 0)) }
  tab = open_at_tea(entries: term_of([0]))
  tab.store(:local, "diary", json.encode(missed), is_heard: false)
  tab.click("Join Bertram’s line")
  wait_for_other_tabs()

  is_saved = saved_diary(tab) != missed
  expect is_saved == (seed == 1 and played == 1)
  expect tab.is_visible("You join Bertram’s line") == is_saved
  expect tab.is_visible("Afternoon {played + 1} of 8")
}

test "two tabs that open before anything is saved end up with one diary" {
  (first, second) = (open_tab("/"), open_tab("/"))
  first.click("Start watching")
  watch_until_tea(second)
  first.click("Join Osric’s line")
  wait_for_other_tabs()
  expect second.is_visible("Afternoon 2 of 8")
  first.reload()
  expect queues(first) == queues(second)
}

type Move = pick | skip | start_over | reload

// Picks are the likeliest, since the other moves only matter after one.
const moves: List<Move> = [:pick, :pick, :pick, :skip, :start_over, :reload]

test "two tabs keep one diary, whatever is done in each" {
  set_time_limit(120s)
  var rng = random.new(each(0..10))
  tabs = [open_game(), open_tab("/")]
  var expected = Diary { seed: 1 }

  // A tab shows the afternoon that it last played, if it has one here, and otherwise the next.
  var played: List<Int?> = [none, none]

  // With fewer than eight moves, no pick ends a term.
  for _ in 0..7 {
    seat = rng.below(2)
    tab = tabs[seat]
    match moves[rng.below(moves.size)] {
      :pick => {
        desk = Desk(rng.below(4))
        wait_for_result()
        tab.click(if played[seat] is none { "Start watching" } else { "Next afternoon" })
        wait_for_tea()
        join_line(tab, desk)
        played[seat] = expected.entries.size
        expected.entries.push(Entry(dealer.deal(expected.seed, expected.entries.size), desk))
      }
      :skip => if tab.is_visible("Your ghosts try the other three.") { tab.click("Skip") }
      :start_over => if not expected.entries.is_empty() {
        erase_in(tab)
        expect saved_diary(tab).seed != expected.seed
        expected = Diary { seed: saved_diary(tab).seed }
        played = [none, none]
      }
      :reload => {
        tab.reload()
        played[seat] = none
      }
    }

    wait_for_other_tabs()
    expect saved_diary(tab) == expected
    for at, each_tab in tabs {
      expect each_tab.is_visible("Afternoon {1 + (played[at] else expected.entries.size)} of 8")
      expect each_tab.is_visible("Start watching") == (played[at] is none)
    }
  }
}
