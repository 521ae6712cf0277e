import ./samples { sample_hall }

fn Afternoon.pass(edit self, minutes: Int) {
  for _ in 0..minutes { @tick() }
}

fn Afternoon.served(self) -> List<Int> { List.filled_by(4, desk => Int(@progress(desk).served)) }

fn at_tea() -> Afternoon {
  var afternoon = Afternoon(sample_hall())
  afternoon.watch()
  afternoon.pass(27)
  afternoon
}

test "nobody can join until the whole preview has been shown" {
  var afternoon = Afternoon(sample_hall())
  afternoon.pass(99)
  expect not afternoon.join(0)
  afternoon.watch()
  afternoon.pass(16)
  expect afternoon.served() == [2, 2, 1, 2]
  afternoon.pass(10)
  afternoon.skip()
  expect not afternoon.join(0)
  afternoon.pass(1)
  expect afternoon.served() == [3, 3, 2, 3]
  expect afternoon.join(0)
}

test "the clerks wait at tea for as long as the player thinks" {
  var afternoon = at_tea()
  afternoon.pass(500)
  expect afternoon == at_tea()
}

test "a second viewing ends at tea as the first did, and can be skipped" {
  var afternoon = at_tea()
  afternoon.watch()
  expect afternoon.served() == [0, 0, 0, 0]
  afternoon.pass(27)
  expect afternoon == at_tea()
  afternoon.watch()
  afternoon.pass(3)
  expect not afternoon.join(2)
  afternoon.skip()
  expect afternoon == at_tea()
  expect afternoon.join(2)
  expect afternoon.served() == [3, 3, 2, 3]
}

test "the race goes on until the last ghost arrives" {
  var afternoon = at_tea()
  expect afternoon.join(2)
  expect not afternoon.join(1)
  afternoon.pass(29)
  expect not afternoon.has_arrived(1)
  afternoon.pass(1)
  expect afternoon.has_arrived(1) and afternoon.served() == [4, 8, 5, 6]
  afternoon.pass(26)
  expect afternoon.has_arrived(3) and afternoon.is_running()
  afternoon.pass(1)
  expect afternoon.phase == :settled(2)
}
