import test_tabs { BrowserTab, css }
import ./dealer
import ./measuring { expect_report_top_in_view }
import ./playing {
  erase_in_new_tab, findings, join_in_new_tab, join_line, open_at_tea, open_game, open_report,
}
import ./samples { learner, term_of }

with test_tabs

fn listed(tab: BrowserTab) -> List<Text> { tab.texts(css(".terms td")) }

fn chosen(tab: BrowserTab) -> List<Text> { tab.texts(css(`.terms .choice[aria-current="true"]`)) }

const counts_heads =
  "overweight the line with the fewest heads. A short line can hide a lot of reading."

test "a habit that's been outgrown stays in its own term" {
  tab = open_at_tea(entries: learner(afternoons: 15))
  join_line(tab, dealer.deal(1, 15).quickest)
  tab.click("Skip")
  tab.click("Read your report")
  expect findings(tab) == ["Term 2", "Reader of Clerks", "8 of 8", "0 min"]
  expect chosen(tab) == ["Term 2"]
  expect listed(tab) == [
    "Term 2", "8 of 8", "0 min", "Reader of Clerks",
    "Term 1", "2 of 8", "95 min", "Counter of Heads",
  ]

  tab.click("Term 1")
  expect findings(tab) == ["Term 1", "Counter of Heads", "2 of 8", "95 min", "Head count"]
  expect tab.is_visible("You clearly {counts_heads}") and chosen(tab) == ["Term 1"]
  expect tab.texts(css(".followed b")) == ["8 of 8", "0 of 8", "0 of 8", "0 of 8"]

  tab.click("All afternoons")
  expect findings(tab) == ["All afternoons", "Counter of Heads", "10 of 16", "95 min", "Head count"]
  expect tab.is_visible("You clearly {counts_heads}") and chosen(tab) == ["All afternoons"]

  tab.click("Hall")
  tab.click("Report")
  expect chosen(tab) == ["Term 2"]
}

test "an unfinished term is listed first, and has no title yet" {
  tab = open_report(learner(afternoons: 19))
  expect chosen(tab) == ["Term 2"]
  expect listed(tab)[..4] == ["Term 3", "1 of 3", "47 min", "No title yet"]
  tab.click("Term 3")
  expect findings(tab) == ["Term 3", "The court is still watching you", "1 of 3", "47 min"]
  expect tab.is_visible("Play 5 more afternoons to earn your title.")
  tab.click("All afternoons")
  expect findings(tab)
    == ["All afternoons", "Counter of Heads", "11 of 19", "142 min", "Head count"]
  expect tab.is_visible("You may {counts_heads}")
}

test "with nothing played, the report is on Term 1 and lists no term" {
  tab = open_report([])
  expect findings(tab) == ["Term 1", "The court is still watching you"]
  expect tab.count(css(".terms")) == 0
}

test "a term isn't finished while its last race runs, even if another tab has played on" {
  first = open_at_tea(entries: learner(afternoons: 15))
  join_line(first, dealer.deal(1, 15).quickest)
  first.click("Report")
  expect chosen(first) == ["Term 1"]

  _ = join_in_new_tab(3)
  expect listed(first) == [
    "Term 3", "1 of 1", "0 min", "No title yet",
    "Term 2", "7 of 7", "0 min", "No title yet",
    "Term 1", "2 of 8", "95 min", "Counter of Heads",
  ]

  first.click("Back to the hall")
  first.click("Skip")
  first.click("Read your report")
  expect findings(first) == ["Term 2", "Reader of Clerks", "8 of 8", "0 min"]
}

test "a term that another tab erases gives way to Term 1, but All afternoons stays" {
  (before, after) = each(("Term 2", "Term 1"), ("All afternoons", "All afternoons"))
  first = open_report(learner())
  first.click(before)
  _ = erase_in_new_tab()
  expect findings(first) == [after, "The court is still watching you"]
}

fn terms_listed(tab: BrowserTab) -> List<Text> { tab.texts(css(".terms td:first-child")) }

fn ten_terms_down_from(newest: Int) -> List<Text> {
  List.filled_by(10, row => "Term {newest - row}")
}

test "ten terms need no pages, and the eleventh puts Term 1 on a second" {
  entries = term_of(List.filled(8, 0)).repeat(10)
  ten = open_report(entries)
  expect terms_listed(ten) == ten_terms_down_from(10) and ten.count(css(".terms nav")) == 0

  eleven = open_report(entries + term_of([0]))
  expect findings(eleven)[0] == "Term 10" and terms_listed(eleven) == ten_terms_down_from(11)
  eleven.click(css(".terms nav button", text: "2"))
  expect findings(eleven)[0] == "Term 10" and terms_listed(eleven) == ["Term 1"]
}

test "a diary of 4,000 afternoons opens on Term 500, and any other can be reached" {
  set_time_limit(120s)
  tab = open_game(entries: term_of([0, 0, 0, 0, 1, 1, 1, 1]).repeat(499) + learner(afternoons: 8))
  tab.resize(390, 664)
  tab.click("Report")
  expect findings(tab) == ["Term 500", "Counter of Heads", "2 of 8", "95 min", "Head count"]
  expect_report_top_in_view(tab, (390, 664))

  tab.click(css(".terms nav button", text: "50"))
  tab.click("Term 1")
  expect findings(tab) == ["Term 1", "Wanderer of the Hall", "2 of 8", "60 min"]
  expect_report_top_in_view(tab, (390, 664))

  tab.click("All afternoons")
  expect tab.texts(css(".stats dd")) == ["1000 of 4000", "{499 * 60 + 95} min"]
  expect_report_top_in_view(tab, (390, 664))
}
