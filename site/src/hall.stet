// One afternoon's lines, and what makes them a fair puzzle.
import ./clerk { Clerk, Petition, reveals_rates, scrolls_in }
import ./lure { Lure }

pub const line_count = 4

// The desks are numbered from the top of the screen.
pub type Desk = Int where 0 <= it < line_count

// The clerk finishes the petitions in `heard` while the player watches, and then stops for tea. So
// nobody in `waiting` is half served when the player chooses.
pub data Line { clerk: Clerk, heard: List<Petition>, waiting: List<Petition>, lure: Lure }

pub fn Line.heads(self) -> Int { @waiting.size }

pub fn Line.scrolls(self) -> Int { scrolls_in(@waiting) }

// The minute of the preview at which this line last shuffles forward.
pub fn Line.moved_at(self) -> Int { @clerk.minutes_for_all(@heard) }

// How long someone who joins this line waits to reach the desk.
pub fn Line.wait(self) -> Int {
  claim result == @heads() * @clerk.greeting + @scrolls() * @clerk.per_scroll

  @clerk.minutes_for_all(@waiting)
}

// The other line takes at least six minutes longer, and at least a fifth longer.
fn Line.clearly_beats(self, other: Line) -> Bool {
  margin = other.wait() - @wait()
  margin >= 6 and margin * 5 >= @wait()
}

fn Line.earns_lure_over(self, other: Line) -> Bool {
  match @lure {
    :fewest_heads => @heads() < other.heads()
    :fewest_scrolls => @scrolls() < other.scrolls()
    :moved_last => @moved_at() > other.moved_at()
    :dark_horse => true
  }
}

fn Line.stands_apart_from(self, other: Line) -> Bool {
  @clerk != other.clerk and @lure != other.lure and @earns_lure_over(other)
}

pub type Hall { pub readonly lines: List<Line>, pub readonly quickest: Desk }
  claim @lines.size == line_count
  // The preview gives away both rates of every clerk.
  claim every line in @lines { reveals_rates(line.heard) }
  // The best line wins by a clear margin.
  claim every desk in 0..line_count {
    desk == @quickest or @lines[desk].wait() >= @lines[@quickest].wait() + 6
  }
  claim every desk in 0..line_count {
    desk == @quickest or @lines[desk].wait() * 100 >= @lines[@quickest].wait() * 120
  }
  // No two clerks are alike, and each lure belongs to one line, with no ties.
  claim every a in 0..line_count {
    every b in 0..line_count { a == b or @lines[a].stands_apart_from(@lines[b]) }
  }

// This is the only way to make a hall. It returns none unless the lines make a fair puzzle.
pub fn Hall.checked(lines: [Line]) -> Hall? {
  claim if result is some(hall) { hall.lines == lines }

  if lines.size != line_count { return none }
  if not lines.all(line => reveals_rates(line.heard)) { return none }

  quickest = try lines.find_min_by(line => line.wait())
  for desk, line in lines {
    if desk != quickest and not lines[quickest].clearly_beats(line) { return none }
    for other in 0..line_count {
      if other != desk and not line.stands_apart_from(lines[other]) { return none }
    }
  }

  Hall { lines: lines.list(), quickest }
}

// The bell rings a minute after the last clerk stops, so that the last shuffle can be seen.
pub fn Hall.preview_minutes(self) -> Int {
  claim every line in @lines { line.moved_at() < result }

  1 + (@lines.map(line => line.moved_at()).max() else never)
}

pub fn Hall.longest_wait(self) -> Int {
  claim every line in @lines { line.wait() <= result }
  claim any line in @lines { line.wait() == result }

  @lines.map(line => line.wait()).max() else never
}

// Places count from 1, and lines that tie share one.
pub fn Hall.place(self, desk: Desk) -> Int {
  claim (result == 1) == (desk == @quickest)

  1 + @lines.count(line => line.wait() < @lines[desk].wait())
}
