import ./dealer { deal }
import ./hall { Line }
import ./samples { saved_entry, term_of }

// Plays as someone who always takes the line that scores lowest.
fn play_by(seed: Int, score: fn(Line) -> Int, afternoons: Size = 8) -> List<Entry> {
  List.filled_by(afternoons, afternoon => {
    dealt = deal(seed, afternoon)
    Entry(dealt, dealt.lines.find_min_by(score) else panic("a hall has lines"))
  })
}

test "a player with one habit is told of that habit" {
  seed = each(0..20)
  expect verdict(play_by(seed, line => line.waiting.size)) == :leaning([:fewest_heads], true)
  expect verdict(play_by(seed, line => line.scrolls())) == :leaning([:fewest_scrolls], true)
  expect verdict(play_by(seed, line => -line.moved_at())) == :leaning([:moved_last], true)
}

test "a habit is still named in the middle of later terms" {
  entries = play_by(each(0..3), line => -line.moved_at(), afternoons: 30)
  for played in 8..=30 {
    expect verdict(entries[..played]) == :leaning([:moved_last], true)
  }
}

// Works out a wait from only what the page shows: the ledger, and the scrolls in the line.
fn deduce_wait(line: Line) -> Int {
  ledger = line.heard.map(scrolls => (Int(scrolls), line.clerk.minutes_for(scrolls))).sorted()
  (few, short) = ledger[0]
  (many, long) = ledger[ledger.size - 1]
  per_scroll = (long - short) / (many - few)
  line.waiting.sum(scrolls => short + (scrolls - few) * per_scroll)
}

test "a player who does the sums from the preview never loses" (seed: Int) {
  entries = play_by(seed, deduce_wait)
  expect count_right(entries) == 8 and minutes_lost(entries) == 0
  expect verdict(entries) == :sharp
}

test "reliance sets the picks beside the wins" {
  entries = term_of([0, 1, 0, 0, 2, 2, 0, 3])
  expect reliance_on(:fewest_heads, entries) == Reliance { followed: 4, won: 2, minutes_lost: 30 }
  expect reliance_on(:fewest_scrolls, entries) == Reliance { followed: 1, won: 2, minutes_lost: 10 }
  expect verdict(entries) == :scattered
}

expect verdict([]) == :too_early
expect verdict(term_of([0, 0, 0, 0, 0, 0, 0])) == :too_early
expect verdict(term_of([0, 0, 0, 0, 0, 2, 3, 3])) == :leaning([:fewest_heads], false)
expect verdict(term_of([0, 0, 0, 0, 0, 0, 3, 3])) == :leaning([:fewest_heads], true)
expect verdict(term_of([1, 1, 1, 1, 2, 2, 2, 2])) == :scattered
expect verdict(term_of([0, 1, 0, 1, 2, 2, 3, 3])) == :sharp
expect verdict(term_of([0, 1, 2, 1, 0, 2, 3, 3])) == :scattered

// Every pick is right, except that `slips` of them chase movement when the dark horse wins.
fn verdict_after(afternoons: Size, slips: Size) -> Verdict {
  verdict(List.filled_by(afternoons, day => if day < slips {
    saved_entry(:moved_last, :dark_horse)
  } else {
    saved_entry(:fewest_heads, :fewest_heads)
  }))
}

// A longer diary needs more slips to show a habit. These are on both sides of each threshold.
test verdict_after {
  8, 1    => :sharp
  8, 2    => :sharp
  8, 3    => :leaning([:moved_last], false)
  8, 4    => :leaning([:moved_last], true)
  9, 2    => :sharp
  9, 3    => :leaning([:moved_last], false)
  9, 4    => :leaning([:moved_last], false)
  10, 3   => :scattered
  16, 4   => :leaning([:moved_last], false)
  17, 4   => :sharp
  18, 6   => :leaning([:moved_last], true)
  19, 6   => :leaning([:moved_last], false)
  800, 28 => :sharp
  800, 29 => :leaning([:moved_last], false)
  800, 39 => :leaning([:moved_last], false)
  800, 40 => :leaning([:moved_last], true)
}

test "of two habits, only the stronger is named" {
  // Scrolls are followed 13 times and movement 11, and each wins 6 times. Either would be a habit.
  even = term_of([1, 1, 1, 1, 2, 2, 2, 2])
  entries = even + even + term_of([1, 1, 1, 1, 2, 2, 2, 1])
  expect verdict(entries) == :leaning([:fewest_scrolls], true)
}

// The winners are 0, 0, 1, 1, 2, 2, 3.
fn forming_after(picks: List<Int>) -> List<Lure> { forming(term_of(picks)) }

test forming_after {
  []                       => []
  // These reach an excess of √n, but with only one or two slips.
  [3]                      => []
  [3, 3]                   => []
  [3, 3, 1, 1]             => []
  [3, 3, 2, 2]             => []
  [0, 0, 0, 0]             => []
  // The third slip is enough, unless the excess is under √n or the term is over.
  [3, 3, 3]                => [:dark_horse]
  [3, 3, 3, 1, 2, 2, 3]    => [:dark_horse]
  [2, 2, 2, 1, 2, 3]       => []
  [0, 0, 0, 0, 0]          => [:fewest_heads]
  [0, 0, 0, 0, 0, 0, 0]    => [:fewest_heads]
  [0, 0, 0, 0, 0, 0, 0, 0] => []
}

test "three slips are warned of with an excess of two in four afternoons, but not in five" {
  slips = List.filled(3, saved_entry(:moved_last, :dark_horse))
  four = slips + [saved_entry(:fewest_heads, :moved_last)]
  expect forming(four) == [:moved_last]
  expect forming(four + [saved_entry(:fewest_heads, :fewest_heads)]).is_empty()
}

test "of two habits that are forming, only the stronger is warned of" {
  entries = List.filled(3, saved_entry(:fewest_heads, :dark_horse))
    + List.filled(4, saved_entry(:moved_last, :dark_horse))
  expect forming(entries) == [:moved_last]
  expect forming(entries[..6]) == [:fewest_heads, :moved_last]
}

// README.md gives these as 11% and 2%.
test "of all the ways to guess through a term, few are told of a habit" {
  set_time_limit(120s)
  choices = List.filled_by(4, pick => term_of(List.filled(8, pick)))
  var named = 0, clear = 0
  for way in 0..4.pow(8) {
    entries = List.filled_by(8, day => choices[way / 4.pow(day) % 4][day])
    if verdict(entries) is :leaning(_, is_clear) {
      named += 1
      if is_clear { clear += 1 }
    }
  }

  // One kind is taken 8, 7, 6 or 5 times in 1, 24, 252 or 1,512 ways.
  expect named == 4 * (1 + 24 + 252 + 1512) and clear == 4 * (1 + 24 + 252)
}

test "over two terms, twelve right picks are sharp and eleven aren't" {
  two_misses = term_of([0, 1, 0, 1, 2, 2, 3, 3])
  three_misses = term_of([0, 1, 2, 1, 0, 2, 3, 3])
  expect verdict(two_misses + two_misses) == :sharp
  expect verdict(two_misses + three_misses) == :scattered
}
