// What a diary says about the player's habits.
import ./calendar { afternoons_per_term }
import ./diary { Entry }
import ./lure { Lure }

// `followed` counts the afternoons on which the player took this lure's line, and `won` those on
// which it was the quickest, whoever took it.
pub data Reliance { followed: Int, won: Int, minutes_lost: Int }

// How many more times a lure was followed than it won. The claims are written with this, and the
// code never calls it.
spec fn overweight(lure: Lure, entries: [Entry]) -> Int {
  entries.count(entry => entry.followed == lure) - entries.count(entry => entry.winner == lure)
}

// A habit is an excess of at least √n in n afternoons.
spec fn is_habit(lure: Lure, entries: [Entry]) -> Bool {
  excess = overweight(lure, entries)
  excess > 0 and excess * excess >= entries.size
}

pub fn reliance_on(lure: Lure, entries: [Entry]) -> Reliance {
  Reliance {
    followed: entries.count(entry => entry.followed == lure),
    won: entries.count(entry => entry.winner == lure),
    minutes_lost: entries.sum(entry => if entry.followed == lure {
      entry.minutes_lost()
    } else {
      0
    }),
  }
}

// A perfect player follows each lure exactly as often as it wins. Any more is overweighting.
pub fn Reliance.excess(self) -> Int { @followed - @won }

pub fn count_right(entries: [Entry]) -> Int { entries.count(entry => entry.is_right()) }

// A lure misleads the player when it's followed and doesn't win.
pub fn count_misled(lure: Lure, entries: [Entry]) -> Int {
  claim result == entries.count(entry => entry.followed == lure and entry.winner != lure)

  entries.count(entry => entry.followed == lure and not entry.is_right())
}

pub fn minutes_lost(entries: [Entry]) -> Int { entries.sum(entry => entry.minutes_lost()) }

// The lures that tie for the largest excess, in the gauges' order.
data Lean { lures: List<Lure>, excess: Int }

// Over n afternoons, guessing alone gives an excess whose standard deviation is 0.43 √n. A lean has
// to be 2.3 times that, and a clear one 3.3 times.
fn lean_in(entries: [Entry]) -> Lean? {
  claim (result is not none) == any lure: Lure { is_habit(lure, entries) }
  claim if result is some(lean) {
    every lure: Lure {
      overweight(lure, entries) <= lean.excess
        and lean.lures.has(lure) == (overweight(lure, entries) == lean.excess)
    }
  }

  most = Lure.all.map(lure => reliance_on(lure, entries).excess()).max() else never
  if most <= 0 or most * most < entries.size { return none }
  Lean { lures: Lure.all.filter(lure => reliance_on(lure, entries).excess() == most), excess: most }
}

// A player who isn't leaning is sharp if three picks in four were right, and otherwise scattered.
pub type Verdict = too_early | leaning(lures: List<Lure>, is_clear: Bool) | sharp | scattered

pub fn Verdict.names(self, lure: Lure) -> Bool { self is :leaning(lures, _) and lures.has(lure) }

pub fn verdict(entries: [Entry]) -> Verdict {
  claim (result == :too_early) == (entries.size < 8)

  // A habit is always named, and nothing less than one is.
  claim (result is :leaning(_, _))
    == (entries.size >= 8 and any lure: Lure { is_habit(lure, entries) })

  // The lures that are named are the most overweighted ones, with all that tie.
  claim if result is :leaning(lures, _) {
    every lure: Lure {
      lures.has(lure)
        == every other: Lure { overweight(other, entries) <= overweight(lure, entries) }
    }
  }

  // A habit is clear from an excess of √(2n).
  claim if result is :leaning(lures, is_clear) {
    every lure in lures {
      is_clear == (overweight(lure, entries) * overweight(lure, entries) >= 2 * entries.size)
    }
  }

  spec right = entries.count(entry => entry.followed == entry.winner)
  claim if result == :sharp { right * 100 >= entries.size * 75 }
  claim if result == :scattered { right * 100 < entries.size * 75 }

  // Nobody is accused of a habit on the strength of one or two slips.
  claim if result is :leaning(lures, _) {
    not lures.is_empty() and every lure in lures { overweight(lure, entries) >= 3 }
  }

  if entries.size < afternoons_per_term { return :too_early }

  if lean_in(entries) is some(lean) {
    return :leaning(lean.lures, lean.excess * lean.excess >= 2 * entries.size)
  }

  if 4 * count_right(entries) >= 3 * entries.size { :sharp } else { :scattered }
}

const fewest_slips = 3

// The habits to warn of, given an unfinished term's afternoons so far.
pub fn forming(entries: [Entry]) -> List<Lure> {
  claim every lure: Lure {
    result.has(lure)
      == (entries.size < 8
        and is_habit(lure, entries)
        and (every other: Lure { overweight(other, entries) <= overweight(lure, entries) })
        and entries.count(entry => entry.followed == lure and entry.winner != lure) >= 3)
  }

  // Each is warned of once, in the gauges' order.
  claim every at in 1..result.size { Int(result[at - 1]) < Int(result[at]) }

  if entries.size >= afternoons_per_term { return [] }
  lean = lean_in(entries) else return []

  // In the first four afternoons, a slip or two is enough for an excess of √n.
  warned = lean.lures.filter(lure => count_misled(lure, entries) >= fewest_slips)
  prove every lure: Lure {
    warned.has(lure) == (lean.lures.has(lure) and count_misled(lure, entries) >= 3)
  }

  prove every lure: Lure {
    lean.lures.has(lure)
      == (is_habit(lure, entries)
        and every other: Lure { overweight(other, entries) <= overweight(lure, entries) })
  }

  warned
}

// Every pick and every lost minute is charged to exactly one lure.
pub proof fn the_report_adds_up(entries: [Entry]) {
  spec heads = reliance_on(:fewest_heads, entries)
  spec scrolls = reliance_on(:fewest_scrolls, entries)
  spec moved = reliance_on(:moved_last, entries)
  spec horse = reliance_on(:dark_horse, entries)
  claim heads.followed + scrolls.followed + moved.followed + horse.followed == entries.size
  claim heads.won + scrolls.won + moved.won + horse.won == entries.size
  claim heads.minutes_lost + scrolls.minutes_lost + moved.minutes_lost + horse.minutes_lost
    == minutes_lost(entries)

  if entries.size > 0 { the_report_adds_up(entries[..entries.size - 1]) }
}

// A lure is charged for just the afternoons on which it was followed.
pub proof fn the_followed_lure_pays(lure: Lure, entries: [Entry]) {
  claim reliance_on(lure, entries).minutes_lost
    == entries.filter(entry => entry.followed == lure).sum(entry => Int(entry.waited) - entry.best)
}

// The report's two headline figures never contradict each other.
pub proof fn only_a_miss_loses_time(entries: [Entry]) {
  claim count_right(entries) <= entries.size
  claim minutes_lost(entries) >= entries.size - count_right(entries)
  claim if count_right(entries) == entries.size { minutes_lost(entries) == 0 }

  if entries.size > 0 { only_a_miss_loses_time(entries[..entries.size - 1]) }
}

// A lure that has never led the player astray has no excess.
pub proof fn no_blame_without_a_mistake(lure: Lure, entries: [Entry]) {
  require every entry in entries { entry.followed != lure or entry.is_right() }
  claim reliance_on(lure, entries).excess() <= 0

  if entries.size > 0 {
    no_blame_without_a_mistake(lure, entries[..entries.size - 1])
  }
}

// A lure has to mislead the player at least three times to be named, in a title or a warning.
pub proof fn no_blame_for_two_slips(lure: Lure, entries: [Entry]) {
  require entries.count(entry => entry.followed == lure and entry.winner != lure) <= 2
  claim if verdict(entries) returns told {
    if told is :leaning(lures, _) { not lures.has(lure) }
  }

  claim if forming(entries) returns warned { not warned.has(lure) }

  prove overweight(lure, entries)
    <= entries.count(entry => entry.followed == lure and entry.winner != lure)
}

// However long the diary, a player who has never missed is praised.
pub proof fn a_perfect_player_is_sharp(entries: [Entry]) {
  require entries.size >= 8
  require every entry in entries { entry.followed == entry.winner }
  claim if verdict(entries) returns told { told == :sharp }
}

// A player who always takes one kind of line, which wins no more than half of the time, is plainly
// told of that habit and of no other.
pub proof fn a_plain_habit_is_named(habit: Lure, entries: [Entry]) {
  require entries.size >= 8
  require every entry in entries { entry.followed == habit }
  require entries.count(entry => entry.winner == habit) * 2 <= entries.size
  claim if verdict(entries) returns told {
    told is :leaning(lures, true) and every lure: Lure { lures.has(lure) == (lure == habit) }
  }
}

// Five afternoons of one kind of line, which wins no more than two, are warned of too.
pub proof fn a_plain_habit_is_warned_of(habit: Lure, entries: [Entry]) {
  require entries.size == 5
  require every entry in entries { entry.followed == habit }
  require entries.count(entry => entry.winner == habit) <= 2
  claim if forming(entries) returns warned { warned == [habit] }
}
