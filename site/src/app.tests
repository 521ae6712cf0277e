// The whole page, played as a careful player would, and at random.
import test_tabs { BrowserTab, becomes_true, css }
import ./playing { open_game, open_report, time_to_tea, warnings }
import ./samples { learner }

// A line as a careful player works it out. Nothing here comes from the game's own code.
data SeenLine { name: Text, heads: Int, scrolls: Int, greeting: Int, per_scroll: Int }

fn SeenLine.wait(self) -> Int { @heads * @greeting + @scrolls * @per_scroll }

fn numbers_in(text: Str) -> List<Int> { text.words().list().filter_map(word => word.to_int()) }

fn read_line(tab: BrowserTab, desk: Int) -> SeenLine {
  // Each row of the ledger is a petition's scrolls and its minutes.
  ledger = tab.texts(css(".desk-{desk} .took")).map(row => numbers_in(row)).sorted()
  (small, large) = (ledger[0], ledger[ledger.size - 1])
  expect small[0] < large[0]
  per_scroll = (large[1] - small[1]) / (large[0] - small[0])
  greeting = small[1] - small[0] * per_scroll
  expect ledger.all(row => row[1] == greeting + row[0] * per_scroll)

  waiting = ".desk-{desk} .walker:not(.gone)"
  carried = numbers_in(tab.texts(css("{waiting} .scroll-count")).join(" "))
  expect tab.count(css("{waiting} .scroll")) == carried.sum()
  name = tab.texts(css(".desk-{desk} h3"))[0]
  SeenLine { name, heads: carried.size, scrolls: carried.sum(), greeting, per_scroll }
}

// Watches until tea, and returns the desk that was still working when the others had stopped.
fn watch_for_last_mover(tab: BrowserTab) -> Int {
  expect becomes_true(time_to_tea, () => tab.count(css(".teacup")) == 3)
  desk = [0, 1, 2, 3].find_where(desk => tab.count(css(".desk-{desk} .teacup")) == 0) else never
  expect becomes_true(time_to_tea, () => tab.is_visible("Tea break. Pick your line!"))
  desk
}

fn label_of(desk: Int, lines: [SeenLine], last_mover: Int) -> Text {
  line = lines[desk]
  if lines.count(other => other.heads <= line.heads) == 1 { return "Fewest heads" }
  if lines.count(other => other.scrolls <= line.scrolls) == 1 { return "Fewest scrolls" }
  if desk == last_mover { "Moved last" } else { "Dark horse" }
}

table in_words(label: Str) -> Str {
  "Fewest heads"   => "the line with the fewest heads"
  "Fewest scrolls" => "the line with the fewest scrolls"
  "Moved last"     => "the line that moved last"
  else             => "the line with nothing obvious in its favor"
}

const kinds: List<Text> = ["Fewest heads", "Fewest scrolls", "Moved last", "Dark horse"]

// Plays an afternoon that has begun, and returns the pick's label, the minutes that it lost and the
// winner's label.
fn play_and_check(tab: BrowserTab, chosen: Int) -> (Text, Int, Text) {
  last_mover = watch_for_last_mover(tab)
  lines = List.filled_by(4, desk => read_line(tab, desk))
  labels = List.filled_by(4, desk => label_of(desk, lines, last_mover))
  expect Set.of(labels).size == 4
  waits = lines.map(line => line.wait()).sorted()
  expect waits[1] >= waits[0] + 6 and waits[1] * 5 >= waits[0] * 6

  tab.click("Join {lines[chosen].name}’s line")
  expect tab.is_visible("You join {lines[chosen].name}’s line")
  expect tab.texts(css(".chosen h3")) == [lines[chosen].name]
  tab.click("Skip")
  expect tab.texts(css(".lure")) == labels
  expect tab.texts(css(".stopwatch strong")) == lines.map(line => "{line.wait()} min")
  for desk, line in lines {
    who = if desk == chosen { "You" } else { "Ghost" }
    place = ["1st", "2nd", "3rd", "4th"][waits.count(wait => wait < line.wait())]
    expect tab.texts(css(".desk-{desk} .stopwatch span")) == ["{who} · {place}"]
    expect tab.is_visible(css(".desk-{desk} .first")) == (line.wait() == waits[0])
    expect tab.texts(css(".desk-{desk} .sum span")) == [
      "{line.heads} greetings × {line.greeting} min = {line.heads * line.greeting}",
      "{line.scrolls} scrolls × {line.per_scroll} min = {line.scrolls * line.per_scroll}",
    ]
  }

  lost = lines[chosen].wait() - waits[0]
  best = lines.find_min_by(line => line.wait()) else never
  took = "You took {in_words(labels[chosen])}"
  expect tab.texts(css(".announcement > :not(.forming)"))
    == if lost == 0 {
      ["You picked the quickest line!", "{took}, and today it paid off."]
    } else {
      [
        "A ghost beat you by {lost} minutes",
        "{took}. The quickest was {lines[best].name}’s, {in_words(labels[best])}.",
      ]
    }

  (labels[chosen], lost, labels[best])
}

// What a player who keeps count expects to be warned of, after these picks of a term.
fn warnings_due(picks: [(Text, Int, Text)]) -> List<Text> {
  excesses =
    kinds.map(kind => picks.count(pick => pick.0 == kind) - picks.count(pick => pick.2 == kind))
  var due = List<Text>()
  for at, kind in kinds {
    is_habit = excesses[at] == excesses.max() and F64(excesses[at]) >= F64(picks.size).sqrt()
    if picks.size < 8 and is_habit and picks.count(pick => pick.0 == kind and pick.1 > 0) >= 3 {
      due.push("A habit may be forming: you keep taking {in_words(kind)}.")
    }
  }

  due
}

test "whole terms turn out just as a player works out from the screen" with test_tabs {
  set_time_limit(120s)
  tab = open_game(seed: each(0, 2, 4_294_967_295))
  tab.click("Start watching")
  var picks = List<(Text, Int, Text)>()
  for day in 0..8 {
    picks.push(play_and_check(tab, day % 4))
    expect warnings(tab) == warnings_due(picks)
    tab.click(if day < 7 { "Next afternoon" } else { "Read your report" })
  }

  expect tab.texts(css(".stats dd"))
    == ["{picks.count(pick => pick.1 == 0)} of 8", "{picks.sum(pick => pick.1)} min"]
  for gauge, label in kinds {
    costs = picks.filter(pick => pick.0 == label).map(pick => pick.1)
    expect tab.texts(css(".followed b"))[gauge] == "{costs.size} of 8"
    expect tab.texts(css(".cost"))[gauge] == "Cost you {costs.sum()} min"
  }

  expect tab.texts(css(".gauge p:last-child b")) == List.filled(4, "2 of 8")
}

test "a practice turns out just as a player works out from the screen" with test_tabs {
  set_time_limit(120s)
  (gauge, kind) = each(
    ("Head count", "Fewest heads"),
    ("Scroll count", "Fewest scrolls"),
    ("Latest movement", "Moved last"),
    ("None of the three", "Dark horse"),
  )
  tab = open_report(learner(afternoons: 1))
  tab.click("Practice {gauge}")
  var picks = List<(Text, Int, Text)>()
  for round in 0..4 {
    expect tab.texts(css(".masthead > span")) == ["Practice {round + 1} of 4 · {kind}"]
    picks.push(play_and_check(tab, round))
    expect warnings(tab).is_empty()
    desk = tab.texts(css(".lure")).find(kind) else never
    place = tab.texts(css(".stopwatch span"))[desk]
    expect place.ends_with("1st") or place.ends_with("2nd")
    if round < 3 { tab.click("Next hall") }
  }

  (right, lost) = (picks.count(pick => pick.1 == 0), picks.sum(pick => pick.1))
  misled = picks.count(pick => pick.0 == kind and pick.1 > 0).with_noun("time", "times")
  expect tab.texts(css(".tally p"))
    == ["You got {right} of 4 right, and lost {lost} min. {kind} misled you {misled}."]
}

test "random steps from the report never make the page panic or hang" with test_tabs {
  set_time_limit(120s)
  tab = open_report(learner(afternoons: 11))
  for button in each(["Term 2"], ["Look back at afternoon 3"], ["Practice Head count"]) {
    tab.click(button)
  }

  tab.run_random_steps(60)
  expect tab.is_visible("Pick the Quicker Line")
}
