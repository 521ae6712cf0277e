import ./samples { learner, saved_entry }

const third = Date { seed: 1, number: 2 }

test "a saved afternoon ends again just as it did when it was played" (
  seed: u32,
  number: u16,
  desk: Desk,
) {
  date = Date { seed, number }
  var stage = Stage(date)
  stage.watch()
  while stage.today.is_running() { stage.tick() }
  entry = stage.join(desk) else panic("it's tea")
  while stage.today.is_running() { stage.tick() }
  expect result_of(date, entry) == stage.today
}

test "an entry that its hall couldn't have given has no result" {
  expect result_of(third, learner()[2]) is not none
  expect result_of(third, learner()[3]) is none
  expect result_of(third, saved_entry(:fewest_heads, :dark_horse)) is none
}

test "the real afternoon waits through a look back" {
  var stage = Stage(Date { seed: 1, number: 16 })
  stage.watch()
  for _ in 0..each(5, 40) { stage.tick() }
  left = copy stage

  expect stage.look_back(third, learner()[2])
  stage.watch()
  stage.tick()
  expect stage.join(3) is none
  expect stage.shown().phase == :settled(0) and stage.cast_number() == 2
  stage.end_detour()
  expect stage == left
}

test "the real afternoon waits through a practice, which gives nothing to save" {
  // It's left in the preview, at tea or in the race.
  (minutes, has_joined) = each((5, false), (40, false), (40, true))
  var stage = Stage(Date { seed: 1, number: 16 })
  stage.watch()
  for _ in 0..minutes { stage.tick() }
  if has_joined { expect stage.join(3) is not none }
  left = copy stage

  stage.begin_practice(7, :moved_last)
  for hall in dealer.deal_practice(7, :moved_last) {
    expect stage.shown().hall == hall and stage.shown().phase == :watching(0)
    expect stage.cast_number() % 8 != 16 % 8
    while stage.shown().is_running() { stage.tick() }
    expect stage.join(1) is none
    stage.begin_next_hall()
    expect stage.shown().phase == :racing(1, 0)
    stage.skip()
    stage.begin_next_hall()
  }

  expect stage.shown().phase == :settled(1)
  stage.end_detour()
  expect stage == left
}
