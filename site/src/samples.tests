// A hall and a diary that have been worked out by hand, for the other tests to share.
import json
import ./clerk { Clerk }
import ./dealer { deal }
import ./diary { Diary, Entry }
import ./hall { Desk, Hall, Line }
import ./lure { Lure }

pub fn sample_lines() -> List<Line> {
  [
    // This has 3 heads and 14 scrolls, moves at minute 21, and takes 48 minutes.
    Line {
      clerk: Clerk { greeting: 2, per_scroll: 3 },
      heard: [1, 3, 1],
      waiting: [5, 6, 3],
      lure: :fewest_heads,
    },
    // This has 5 heads and 15 scrolls, moves at minute 20, and takes 30 minutes.
    Line {
      clerk: Clerk { greeting: 3, per_scroll: 1 },
      heard: [2, 5, 4],
      waiting: [2, 4, 3, 1, 5],
      lure: :dark_horse,
    },
    // This has 5 heads and 7 scrolls, moves at minute 19, and takes 42 minutes.
    Line {
      clerk: Clerk { greeting: 7, per_scroll: 1 },
      heard: [1, 4],
      waiting: [1, 2, 1, 1, 2],
      lure: :fewest_scrolls,
    },
    // This has 6 heads and 16 scrolls, moves at minute 26, and takes 56 minutes.
    Line {
      clerk: Clerk { greeting: 4, per_scroll: 2 },
      heard: [2, 1, 4],
      waiting: [3, 2, 4, 1, 4, 2],
      lure: :moved_last,
    },
  ]
}

pub fn sample_hall() -> Hall {
  Hall.checked(sample_lines()) else panic("the sample is fair")
}

// An entry as an earlier visit saved it. The best wait is 30 minutes, and a wrong pick loses ten.
pub fn saved_entry(followed: Lure, winner: Lure) -> Entry {
  waited = if followed == winner { 30 } else { 40 }
  json.try_decode<Entry>(entry_json(followed, winner, waited)) else panic("the entry is sound")
}

pub fn entry_json(followed: Lure, winner: Lure, waited: Int) -> Text {
  json.fill(`{"followed":?,"winner":?,"waited":?,"best":30}`, followed.name, winner.name, waited)
}

// Each pick is a lure's position in `Lure.all`. The winners are 0, 0, 1, 1, 2, 2, 3, 3.
pub fn term_of(picks: [Int]) -> List<Entry> {
  List.filled_by(picks.size, day => saved_entry(Lure.all[picks[day]], Lure.all[day / 2]))
}

pub fn desk_in(hall: Hall, lure: Lure) -> Desk {
  Desk(hall.lines.find_where(line => line.lure == lure) else never)
}

// Where a kind of line stands on an afternoon of the diary whose seed is 1.
pub fn desk_on_afternoon(number: Size, lure: Lure) -> Desk { desk_in(deal(1, number), lure) }

// The diary of someone who joins these lines, one each afternoon.
pub fn diary_of(seed: u32, desks: [Desk]) -> Diary {
  Diary { seed, entries: List.filled_by(desks.size, day => Entry(deal(seed, day), desks[day])) }
}

// The first afternoons of someone who plays the diary whose seed is 1. They take the fewest heads
// for a term, then the quickest line for a term, and after that the line that moved last.
pub fn learner(afternoons: Size = 16) -> List<Entry> {
  List.filled_by(afternoons, number => {
    hall = deal(1, number)
    lure = match number / 8 {
      0 => Lure.fewest_heads
      1 => hall.lines[hall.quickest].lure
      else => :moved_last
    }

    Entry(hall, desk_in(hall, lure))
  })
}
