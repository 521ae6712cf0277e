// A saved diary that can't be read.
import json
import test_tabs { css, open_tab, wait }
import ./diary { Diary }
import ./playing { open_on_text, wait_for_other_tabs, wait_for_tea, watch_until_tea }
import ./samples { entry_json, term_of }

with test_tabs

const loss_notice = "Your saved afternoons couldn’t be read, so a new diary begins."
const torn_diary = `{"seed":1,"entries":[{"followed"`

test "a diary that can't be read gives way to a new one" {
  tab = open_on_text(`{"seed":1,"entries":[{"followed":"luck"}]}`)
  expect tab.is_visible("Osric") and tab.is_visible("Start watching")
}

test "a lost diary is announced until watching starts, and its text is kept" {
  old_text = each(torn_diary, "", "null", `{"seed":-1}`)
  tab = open_on_text(old_text)
  expect tab.is_visible("Afternoon 1 of 8") and tab.is_visible(loss_notice)
  wait(1m)
  tab.click("Report")
  tab.click("Back to the hall")
  expect tab.is_visible(loss_notice)

  tab.click("Start watching")
  expect not tab.is_visible(loss_notice)
  wait_for_tea()
  tab.click("Join Maud’s line")
  tab.reload()
  expect tab.is_visible("Afternoon 2 of 8") and not tab.is_visible(loss_notice)
  expect tab.stored(:local, "diary.unread") == old_text
}

test "a first visit and a readable diary announce no loss" {
  tab = open_tab("/")
  expect tab.is_visible("Start watching") and not tab.is_visible(loss_notice)
  tab.store(:local, "diary", json.encode(Diary { seed: 1, entries: term_of(each([], [0])) }))
  tab.reload()
  expect tab.is_visible("Start watching") and not tab.is_visible(loss_notice)
}

test "a loss isn't announced again when the new diary can't be saved" {
  tab = open_on_text(torn_diary)
  tab.set_storage_full(true)
  watch_until_tea(tab)
  tab.click("Join Maud’s line")
  tab.click("Skip")
  tab.click("Report")
  tab.click("Back to the hall")
  expect tab.is_visible("Start watching") and not tab.is_visible(loss_notice)
  expect tab.stored(:local, "diary") == torn_diary
}

test "a loss is no longer announced once another tab has begun the new diary" {
  (first, second) = (open_on_text(torn_diary), open_tab("/"))
  watch_until_tea(second)
  expect first.is_visible(loss_notice)
  second.click("Join Maud’s line")
  wait_for_other_tabs()
  expect first.is_visible("Afternoon 2 of 8") and not first.is_visible(loss_notice)
}

test "a diary with a right pick that lost time is set aside, and isn't reported" {
  tab = open_on_text(`{"seed":1,"entries":[` + entry_json(:moved_last, :moved_last, 30) + "]}")
  tab.click("Report")
  expect tab.texts(css(".stats dd")) == ["1 of 1", "0 min"]

  damaged = `{"seed":1,"entries":[` + entry_json(:moved_last, :moved_last, 50) + "]}"
  tab.store(:local, "diary", damaged)
  tab.reload()
  expect tab.is_visible(loss_notice)
  tab.click("Report")
  expect tab.count(css(".stats dd")) == 0
  expect tab.is_visible("Play 8 more afternoons to earn your title.")

  tab.click("Back to the hall")
  watch_until_tea(tab)
  tab.click("Join Maud’s line")
  expect tab.stored(:local, "diary.unread") == damaged
}
