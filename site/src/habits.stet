// What a diary says about the player's habits.
import ./dealer { afternoons_per_term }
import ./diary { Entry }
import ./lure { Lure }

// `followed` counts the afternoons on which the player took this lure's line, and `won` those on
// which it was the quickest, whoever took it.
pub data Reliance { followed: Int, won: Int, minutes_lost: Int }

pub fn reliance_on(lure: Lure, entries: [Entry]) -> Reliance {
  Reliance {
    followed: entries.count(entry => entry.followed == lure),
    won: entries.count(entry => entry.winner == lure),
    minutes_lost: entries.sum(entry => if entry.followed == lure {
      entry.minutes_lost()
    } else {
      0
    }),
  }
}

// A perfect player follows each lure exactly as often as it wins. Any more is overweighting.
pub fn Reliance.excess(self) -> Int { @followed - @won }

pub fn count_right(entries: [Entry]) -> Int { entries.count(entry => entry.is_right()) }

pub fn minutes_lost(entries: [Entry]) -> Int { entries.sum(entry => entry.minutes_lost()) }

// A player who isn't leaning is sharp if three picks in four were right, and otherwise scattered.
pub type Verdict = too_early | leaning(lures: List<Lure>, is_strong: Bool) | sharp | scattered

pub fn verdict(entries: [Entry]) -> Verdict {
  claim (result == :too_early) == (entries.size < 8)

  // Nobody is accused of a habit on the strength of one slip.
  claim if result is :leaning(lures, _) {
    every lure in lures { reliance_on(lure, entries).excess() >= 2 }
  }

  if entries.size < afternoons_per_term { return :too_early }

  // Over n afternoons, guessing alone gives an excess whose standard deviation is 0.43 √n. A lean
  // has to be 1.6 times that, and a strong one 2.3 times.
  most = Lure.all.map(lure => reliance_on(lure, entries).excess()).max() else never
  if most > 0 and 2 * most * most >= entries.size {
    lures = Lure.all.filter(lure => reliance_on(lure, entries).excess() == most)
    return :leaning(lures, most * most >= entries.size)
  }

  if 4 * count_right(entries) >= 3 * entries.size { :sharp } else { :scattered }
}

// Every pick and every lost minute is charged to exactly one lure.
pub proof fn the_report_adds_up(entries: [Entry]) {
  spec heads = reliance_on(:fewest_heads, entries)
  spec scrolls = reliance_on(:fewest_scrolls, entries)
  spec moved = reliance_on(:moved_last, entries)
  spec horse = reliance_on(:dark_horse, entries)
  claim heads.followed + scrolls.followed + moved.followed + horse.followed == entries.size
  claim heads.minutes_lost + scrolls.minutes_lost + moved.minutes_lost + horse.minutes_lost
    == minutes_lost(entries)

  if entries.size > 0 { the_report_adds_up(entries[..entries.size - 1]) }
}

// A lure that has never led the player astray is never called overweighted.
pub proof fn no_blame_without_a_mistake(lure: Lure, entries: [Entry]) {
  require every entry in entries { entry.followed != lure or entry.is_right() }
  claim reliance_on(lure, entries).excess() <= 0

  if entries.size > 0 {
    no_blame_without_a_mistake(lure, entries[..entries.size - 1])
  }
}
