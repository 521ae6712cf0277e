// One afternoon's lines, and what makes them a fair puzzle.
import ./clerk { Clerk, Petition, reveals_rates, scrolls_in }
import ./lure { Lure }

pub const line_count = 4

// The desks are numbered from the top of the screen.
pub type Desk = Int where 0 <= it < line_count

// The clerk finishes the petitions in `heard` while the player watches, and then stops for tea. So
// nobody in `waiting` is half served when the player chooses.
pub data Line { clerk: Clerk, heard: List<Petition>, waiting: List<Petition>, lure: Lure }

// The spec's sum. The claims are written with this, and the code never calls it.
pub spec fn exact_minutes(clerk: Clerk, queue: [Petition]) -> Int {
  queue.size * clerk.greeting + queue.sum(petition => Int(petition)) * clerk.per_scroll
}

pub fn Line.heads(self) -> Int { @waiting.size }

pub fn Line.scrolls(self) -> Int {
  claim result == @waiting.sum(petition => Int(petition))

  scrolls_in(@waiting)
}

// The minute of the preview at which this line last shuffles forward.
pub fn Line.moved_at(self) -> Int {
  claim result == exact_minutes(@clerk, @heard)

  @clerk.minutes_for_all(@heard)
}

// How long someone who joins this line waits to reach the desk.
pub fn Line.wait(self) -> Int {
  claim result == @heads() * @clerk.greeting + @scrolls() * @clerk.per_scroll
  claim result == exact_minutes(@clerk, @waiting)

  @clerk.minutes_for_all(@waiting)
}

// The other line takes at least six minutes longer, and at least a fifth longer.
fn Line.clearly_beats(self, other: Line) -> Bool {
  margin = other.wait() - @wait()
  margin >= 6 and margin * 5 >= @wait()
}

fn Line.earns_lure_over(self, other: Line) -> Bool {
  match @lure {
    :fewest_heads => @heads() < other.heads()
    :fewest_scrolls => @scrolls() < other.scrolls()
    :moved_last => @moved_at() > other.moved_at()
    :dark_horse => true
  }
}

fn Line.stands_apart_from(self, other: Line) -> Bool {
  @clerk != other.clerk and @lure != other.lure and @earns_lure_over(other)
}

// What a label tells the player about a line, beside any other. This mustn't call the checks above,
// or a slip in one of them would change the claim too.
spec fn is_truly_labeled(line: Line, other: Line) -> Bool {
  match line.lure {
    :fewest_heads => line.waiting.size < other.waiting.size
    :fewest_scrolls => line.waiting.sum(it => Int(it)) < other.waiting.sum(it => Int(it))
    :moved_last => exact_minutes(line.clerk, line.heard) > exact_minutes(other.clerk, other.heard)
    :dark_horse => true
  }
}

spec fn are_told_apart(lines: [Line]) -> Bool {
  every a, line in lines {
    every b, other in lines {
      if a != b {
        line.clerk != other.clerk and line.lure != other.lure and is_truly_labeled(line, other)
      }
    }
  }
}

spec fn has_two_sizes(heard: [Petition]) -> Bool {
  any one in heard {
    any other in heard { one != other }
  }
}

spec fn wins_clearly(lines: [Line], winner: Desk) -> Bool {
  best = exact_minutes(lines[winner].clerk, lines[winner].waiting)
  every desk, line in lines {
    wait = exact_minutes(line.clerk, line.waiting)
    desk == winner or (wait >= best + 6 and wait * 100 >= best * 120)
  }
}

pub type Hall { pub readonly lines: List<Line>, pub readonly quickest: Desk }
  claim @lines.size == line_count
  // The preview gives away both rates of every clerk.
  claim every line in @lines { has_two_sizes(line.heard) and reveals_rates(line.heard) }
  // The best line wins by a clear margin.
  claim wins_clearly(@lines, @quickest)
  // No two clerks are alike, and each lure belongs to one line, which really has it, with no ties.
  claim are_told_apart(@lines)
  claim every lure: Lure {
    any line in @lines { line.lure == lure }
  }

// This is the only way to make a hall. It returns none unless the lines make a fair puzzle.
pub fn Hall.checked(lines: [Line]) -> Hall? {
  claim if result is some(hall) { hall.lines == lines }

  // No fair puzzle is refused.
  claim if lines.size == line_count and are_told_apart(lines) {
    if every line in lines { has_two_sizes(line.heard) } {
      every desk: Desk {
        if wins_clearly(lines, desk) { result is not none }
      }
    }
  }

  if lines.size != line_count { return none }
  if not lines.all(line => reveals_rates(line.heard)) { return none }

  quickest = try lines.find_min_by(line => line.wait())
  for desk, line in lines {
    if desk != quickest and not lines[quickest].clearly_beats(line) { return none }
    for other in 0..line_count {
      if other != desk and not line.stands_apart_from(lines[other]) { return none }
    }
  }

  Hall { lines: lines.list(), quickest }
}

// Tea is called a minute after the last clerk stops, so that the last shuffle can be seen.
pub fn Hall.preview_minutes(self) -> Int {
  claim every line in @lines { line.moved_at() < result }
  claim every line in @lines {
    if line.lure == :moved_last { result == line.moved_at() + 1 }
  }

  1 + (@lines.map(line => line.moved_at()).max() else never)
}

pub fn Hall.longest_wait(self) -> Int {
  claim every line in @lines { line.wait() <= result }
  claim any line in @lines { line.wait() == result }

  @lines.map(line => line.wait()).max() else never
}

// Places count from 1, and lines that tie share one.
pub fn Hall.place(self, desk: Desk) -> Int {
  claim (result == 1) == (desk == @quickest)

  1 + @lines.count(line => line.wait() < @lines[desk].wait())
}

// Whoever reaches a desk sooner gets the better place.
pub proof fn places_follow_waits(hall: Hall, a: Desk, b: Desk) {
  claim 1 <= hall.place(a) <= line_count
  claim (hall.place(a) < hall.place(b)) == (hall.lines[a].wait() < hall.lines[b].wait())
}
