import ./samples { sample_hall, sample_lines }

test "a hall knows its waits, its places and when tea is" {
  hall = sample_hall()
  expect hall.lines.map(line => line.wait()) == [48, 30, 42, 56]
  expect hall.lines.map(line => line.moved_at()) == [21, 20, 19, 26]
  expect List.filled_by(4, desk => hall.place(desk)) == [3, 1, 2, 4]
  expect (hall.quickest, hall.preview_minutes(), hall.longest_wait()) == (1, 27, 56)
}

fn is_fair_after(change: fn(edit List<Line>)) -> Bool {
  var lines = sample_lines()
  change(edit lines)
  Hall.checked(lines) is not none
}

test "the margin has to be a fifth of the best wait" {
  // The runner-up takes 42 minutes, and these take 35 and 36.
  expect is_fair_after(lines => lines[1].waiting = [4, 4, 4, 4, 4])
  expect not is_fair_after(lines => lines[1].waiting = [4, 4, 4, 4, 5])
}

test "the margin has to be six minutes, however short the best wait" {
  var lines = sample_lines()
  lines[1].waiting = [2, 2, 2, 2]  // This takes 20 minutes.
  lines[0].waiting = [2, 2, 3]     // This takes 27.
  lines[2].waiting = [1, 1, 1, 1]
  expect Hall.checked(lines) is not none
  lines[1].waiting[0] = 3
  expect Hall.checked(lines) is not none
  lines[1].waiting[0] = 4
  expect Hall.checked(lines) is none
}

test "a preview whose petitions are all one size is refused" {
  expect not is_fair_after(lines => lines[2].heard = [3, 3])
}

test "a tie for any lure is refused" {
  expect not is_fair_after(lines => lines[3].waiting = [6, 6, 6])
  expect not is_fair_after(lines => lines[2].waiting = [3, 3, 3, 3, 2])
  expect not is_fair_after(lines => lines[2].heard = [1, 2, 2])
}

test "twin clerks, twin lures and a missing line are refused" {
  expect not is_fair_after(lines => lines[3].clerk = lines[0].clerk)
  expect not is_fair_after(lines => lines[0].lure = :dark_horse)
  expect not is_fair_after(lines => lines.truncate(3))
}

test "two lines that swap their labels are refused" {
  (a, b) = (each(0..4), each(0..4))
  is_fair = is_fair_after(lines => {
    lines[a].lure = sample_lines()[b].lure
    lines[b].lure = sample_lines()[a].lure
  })

  expect is_fair == (a == b)
}

test "lines that tie share a place" {
  var lines = sample_lines()
  lines[3].waiting = [3, 3, 3, 3, 4]
  lines[2].waiting = [1, 1, 1, 1, 2, 4]
  hall = Hall.checked(lines) else panic("only the quickest line needs a margin")
  expect hall.lines.map(line => line.wait()) == [48, 30, 52, 52]
  expect List.filled_by(4, desk => hall.place(desk)) == [2, 1, 3, 3]
}
