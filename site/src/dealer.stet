// Deals each afternoon's hall. All of the game's chance is spent here, before the doors open.
//
// A saved diary holds its seed and none of its halls, so Look back deals each one again. Old
// diaries depend on the exact draws: on the streams, the staff, each range, the order of the draws
// and which halls are refused. Change any of that, and they get other halls and lose Look back.
import random { Rng }
import ./calendar { afternoons_per_term }
import ./clerk { Clerk, Petition, most_scrolls, reveals_rates }
import ./hall { Hall, Line, line_count }
import ./lure { Lure }

// The most people who wait in one line at tea. The picture has room for them and the player.
pub const longest_queue = 7

// These range from the chatty, who skim, to the curt, who read every word.
const staff: List<Clerk> = [
  Clerk { greeting: 7, per_scroll: 1 },
  Clerk { greeting: 6, per_scroll: 1 },
  Clerk { greeting: 5, per_scroll: 1 },
  Clerk { greeting: 4, per_scroll: 1 },
  Clerk { greeting: 3, per_scroll: 1 },
  Clerk { greeting: 6, per_scroll: 2 },
  Clerk { greeting: 4, per_scroll: 2 },
  Clerk { greeting: 3, per_scroll: 2 },
  Clerk { greeting: 2, per_scroll: 2 },
  Clerk { greeting: 1, per_scroll: 2 },
  Clerk { greeting: 4, per_scroll: 3 },
  Clerk { greeting: 2, per_scroll: 3 },
  Clerk { greeting: 1, per_scroll: 3 },
  Clerk { greeting: 1, per_scroll: 4 },
]

// A Hall is always fair. Besides that, each line fits the picture and is quick enough to tempt.
spec fn keeps_dealers_rules(hall: Hall) -> Bool {
  every line in hall.lines {
    3 <= line.waiting.size <= 7 and line.wait() <= 2 * hall.lines[hall.quickest].wait()
  }
}

spec fn is_first_or_second(lure: Lure, hall: Hall) -> Bool {
  every line in hall.lines {
    line.lure != lure or hall.lines.count(other => other.wait() < line.wait()) <= 1
  }
}

// Each hall and each term has a stream of its own, so that any can be dealt without those before
// it. Halls take a seed's even streams and terms take its odd ones, so that no two share their
// draws.
fn hall_stream(seed: Int, afternoon: Size) -> Rng { random.stream(seed, 2 * afternoon) }

fn winners_stream(seed: Int, term: Size) -> Rng { random.stream(seed, 2 * term + 1) }

// Returns the hall for an afternoon, which counts from 0. The same seed always deals the same one.
pub fn deal(seed: Int, afternoon: Size) -> Hall {
  claim result.lines[result.quickest].lure == winners(seed, afternoon / 8)[afternoon % 8]
  claim keeps_dealers_rules(result)

  winner = winners(seed, calendar.term_index(afternoon))[calendar.day_in_term(afternoon)]
  var rng = hall_stream(seed, afternoon)
  hall_won_by(winner, edit rng)
}

// Returns the halls for practicing against one lure. They come from the same source as real ones.
pub fn deal_practice(seed: u64, practiced: Lure) -> List<Hall> {
  // Each kind of line wins one hall.
  claim result.size == 4
  claim every lure: Lure {
    result.count(hall => hall.lines[hall.quickest].lure == lure) == 1
  }

  claim every hall in result {
    keeps_dealers_rules(hall) and is_first_or_second(practiced, hall)
  }

  var rng = random.new(seed)
  var order = Lure.all.list()
  rng.shuffle(edit order)

  var halls = List<Hall>()
  for round, winner in order {
    invariant halls.map(hall => hall.lines[hall.quickest].lure) == order[..round]

    halls.push(tempting_hall(winner, practiced, edit rng))
  }

  halls
}

fn tempting_hall(winner: Lure, practiced: Lure, edit rng: Rng) -> Hall {
  claim result.lines[result.quickest].lure == winner
  claim keeps_dealers_rules(result) and is_first_or_second(practiced, result)

  loop {
    hall = hall_won_by(winner, edit rng)
    desk = hall.lines.find_where(line => line.lure == practiced) else never
    if hall.place(desk) <= 2 { return hall }
  }
}

// Each lure wins equally often in a term. So none of them is worth more than a guess, and whoever
// follows one more often than the others is overweighting it.
fn winners(seed: Int, term: Size) -> List<Lure> {
  claim result.size == 8 and every lure: Lure { result.count_of(lure) == 2 }

  var lures = Lure.all.repeat(afternoons_per_term / Lure.all.size)
  var rng = winners_stream(seed, term)
  rng.shuffle(edit lures)
  lures
}

// However far a term has got, no lure has won more than twice in it.
pub proof fn no_lure_wins_thrice(seed: Int, term: Size, so_far: [Lure], lure: Lure) {
  require so_far.size <= 8 and term * 8 + so_far.size <= 2.pow(56)
  require every day in 0..so_far.size { deal(seed, term * 8 + day) returns _ }
  require every day, winner in so_far {
    hall = deal(seed, term * 8 + day)
    hall.lines[hall.quickest].lure == winner
  }

  claim so_far.count_of(lure) <= 2

  if so_far.size > 0 { prove so_far == winners(seed, term)[..so_far.size] }
}

fn hall_won_by(winner: Lure, edit rng: Rng) -> Hall {
  claim result.lines[result.quickest].lure == winner
  claim keeps_dealers_rules(result)

  loop {
    hall = Hall.checked(propose_lines(edit rng)) else continue
    best = hall.lines[hall.quickest]

    // A line that takes over twice as long as the best is too plainly bad to tempt anyone.
    if best.lure == winner and hall.longest_wait() <= 2 * best.wait() { return hall }
  }
}

fn propose_lines(edit rng: Rng) -> List<Line> {
  claim every line in result { 3 <= line.waiting.size <= 7 }

  clerks = rng.sample(staff, line_count)
  fewest_heads = rng.between(3, 4)
  var lines = List<Line>()
  for index, lure in Lure.all {
    clerk = clerks[index]
    heard = propose_heard(clerk, lure, edit rng)
    lines.push(Line { clerk, heard, waiting: propose_waiting(lure, fewest_heads, edit rng), lure })
  }

  rng.shuffle(edit lines)
  lines
}

// Every clerk works for most of the preview, and the one who stops last does so by a gap that's
// long enough to notice.
fn propose_heard(clerk: Clerk, lure: Lure, edit rng: Rng) -> List<Petition> {
  (earliest, latest) = if lure == :moved_last { (25, 28) } else { (20, 23) }
  loop {
    var heard = List<Petition>()
    while clerk.minutes_for_all(heard) < earliest { heard.push(rng.between(1, 5)) }
    if clerk.minutes_for_all(heard) <= latest and reveals_rates(heard) { return heard }
  }
}

fn propose_waiting(lure: Lure, fewest_heads: Int, edit rng: Rng) -> List<Petition> {
  (heads, least, most) = match lure {
    :fewest_heads => (fewest_heads, 3, most_scrolls)
    :fewest_scrolls => (rng.between(fewest_heads + 1, longest_queue), 1, 2)
    :moved_last | :dark_horse => (rng.between(fewest_heads + 1, longest_queue), 1, 5)
  }

  List.filled_by(heads, _ => Petition(rng.between(least, most)))
}
