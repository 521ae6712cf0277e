import ./samples { desk_in }

test "a score counts each hall once, and blames the practiced kind only when it was taken and lost" (
  seed: u64,
  practiced: Lure,
  taken: (Lure, Lure, Lure, Lure),
) {
  var practice = Practice(seed, practiced)
  var expected = Score { right: 0, minutes_lost: 0, misled: 0 }
  for round, lure in [taken.0, taken.1, taken.2, taken.3] {
    hall = deal_practice(seed, practiced)[round]
    expect practice.hall() == hall
    desk = desk_in(hall, lure)
    lost = hall.lines[desk].wait() - (hall.lines.map(line => line.wait()).min() else never)
    expected.minutes_lost += lost
    if lost == 0 { expected.right += 1 } else if lure == practiced { expected.misled += 1 }
    expect practice.score(desk) == expected
    expect practice.move_on(desk) == (round < 3)
  }
}
