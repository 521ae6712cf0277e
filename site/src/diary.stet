// The record of the player's choices, which the browser keeps and the report is made from.
import json { Json }
import ./hall { Desk, Hall }
import ./lure { Lure }

// `best` is the wait in the quickest line.
pub type Entry {
  pub readonly followed: Lure,
  pub readonly winner: Lure,
  pub readonly waited: u16,
  pub readonly best: u16,
} where best <= waited
  // A right pick loses no time, and a wrong one loses some. This is checked as a diary is read too.
  claim (@followed == @winner) == (@waited == @best)

pub Entry is Json

pub fn Entry.new(hall: Hall, chosen: Desk) -> Entry {
  claim result.followed == hall.lines[chosen].lure and result.waited == hall.lines[chosen].wait()
  claim result.winner == hall.lines[hall.quickest].lure
  claim result.best == hall.lines[hall.quickest].wait()

  // Nobody is marked wrong unless some line really was quicker, and by enough to notice.
  claim result.is_right() == (every line in hall.lines { result.waited <= line.wait() })
  claim if result.is_right() { result.minutes_lost() == 0 } else { result.minutes_lost() >= 6 }

  line = hall.lines[chosen]
  best = hall.lines[hall.quickest]
  Entry { followed: line.lure, winner: best.lure, waited: u16(line.wait()), best: u16(best.wait()) }
}

pub fn Entry.is_right(self) -> Bool { @followed == @winner }

pub fn Entry.minutes_lost(self) -> Int {
  claim result >= 0 and result + @best == @waited
  claim (result == 0) == @is_right()

  @waited - @best
}

// The seed deals all of a diary's halls, and there's an entry for each afternoon that's been
// played.
pub data Diary { seed: u32, entries: List<Entry> = [] }

pub Diary is Json

// This names one afternoon of one diary. `number` counts from 0.
pub data Date { seed: u32, number: Size }

pub fn Diary.next_date(self) -> Date { Date { seed: @seed, number: @entries.size } }

// Only the first choice of an afternoon counts, even if another tab is showing the same one.
// Returns false if this choice doesn't.
pub fn Diary.record(edit self, date: Date, entry: Entry) -> Bool {
  claim @seed == old @seed
  claim result == (date.seed == @seed and date.number == old @entries.size)
  claim if result { @entries == old @entries + [entry] } else { @entries == old @entries }

  if date != @next_date() { return false }
  @entries.push(entry)
  true
}
