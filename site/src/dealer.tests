test "any seed deals a hall that fits the picture, with a short preview" (
  seed: Int,
  afternoon: u32,
) {
  hall = deal(seed, afternoon)
  expect hall.lines.all(line => 3 <= line.heads() <= 7)
  expect 26 <= hall.preview_minutes() <= 29
}

test "the last shuffle stands out, and no line is too slow to tempt" (seed: u32, afternoon: u32) {
  hall = deal(seed, afternoon)
  shuffles = hall.lines.map(line => line.moved_at()).sorted()
  expect shuffles[0] >= 20 and shuffles[3] - shuffles[2] >= 2
  expect hall.longest_wait() <= 2 * hall.lines[hall.quickest].wait()
}

test "each lure wins twice in every term" {
  (seed, term) = (each(0..5), each(0..3))
  halls = List.filled_by(8, day => deal(seed, term * 8 + day))
  for lure in Lure.all {
    expect halls.count(hall => hall.lines[hall.quickest].lure == lure) == 2
  }
}

test "a hall depends on its seed and its afternoon, and on nothing else" {
  expect deal(7, 3) == deal(7, 3)
  expect deal(7, 3) != deal(8, 3) and deal(7, 3) != deal(7, 4)
}

// Sums up every number that the dealer drew for a diary's first five terms.
fn fingerprint(seed: u32) -> Int {
  var total = 0
  for afternoon in 0..40 {
    for line in deal(seed, afternoon).lines {
      clerk: List<Int> = [Int(line.lure), line.clerk.greeting, line.clerk.per_scroll]
      for number in clerk + line.heard.map(it => Int(it)) + [0] + line.waiting.map(it => Int(it)) {
        total = (total * 31 + number) % 1_000_000_007
      }
    }
  }

  total
}

// These are the halls that saved diaries were played in. If they change, mend the dealer.
test fingerprint {
  0             => 991_968_546
  1             => 421_713_906
  2_147_483_648 => 297_721_009
  4_294_967_295 => 454_057_444
}

test "no desk is the lucky one" {
  halls = List.filled_by(400, afternoon => deal(1, afternoon))
  for desk in 0..4 {
    expect 75 <= halls.count(hall => hall.quickest == desk) <= 125
  }
}

test "no afternoon of a term gives away its winner" {
  day = each(0..8)
  lures = List.filled_by(400, term => winners(1, term)[day])
  for lure in Lure.all { expect 70 <= lures.count(winner => winner == lure) <= 130 }
}

fn winner_of(hall: Hall) -> Lure { hall.lines[hall.quickest].lure }

test "in a practice, each lure wins once, and the practiced one otherwise comes second" (
  seed: u64,
  practiced: Lure,
) {
  halls = deal_practice(seed, practiced)
  expect halls.size == 4 and Set.of(halls.map(winner_of)).size == 4
  for hall in halls {
    waits = hall.lines.map(line => line.wait()).sorted()
    line = hall.lines.first_where(line => line.lure == practiced) else never
    expect line.wait() == waits[if winner_of(hall) == practiced { 0 } else { 1 }]

    // These are what the tests above ask of a real hall.
    shuffles = hall.lines.map(one => one.moved_at()).sorted()
    expect shuffles[0] >= 20 and shuffles[3] - shuffles[2] >= 2
    expect 26 <= hall.preview_minutes() <= 29 and waits[3] <= 2 * waits[0]
  }
}

test "no hall of a practice gives away its winner, and no desk is the lucky one" {
  set_time_limit(120s)
  practices = List.filled_by(200, seed => deal_practice(u64(seed), Lure.all[seed % 4]))
  for round in 0..4 {
    for desk, lure in Lure.all {
      expect 30 <= practices.count(halls => winner_of(halls[round]) == lure) <= 70
      expect 30 <= practices.count(halls => halls[round].quickest == desk) <= 70
    }
  }
}
