import ./samples { sample_hall }

test "an entry says what was followed, what won and what it cost" {
  entry = Entry(sample_hall(), 0)
  expect entry == Entry { followed: :fewest_heads, winner: :dark_horse, waited: 48, best: 30 }
  expect not entry.is_right() and entry.minutes_lost() == 18
  expect Entry(sample_hall(), 1).is_right()
}

test "an afternoon is recorded once, and only in its own diary" {
  var diary = Diary { seed: 5 }
  date = diary.next_date()
  diary.record(date, Entry(sample_hall(), 0))
  diary.record(date, Entry(sample_hall(), 1))
  diary.record(Date { seed: 6, number: 1 }, Entry(sample_hall(), 1))
  expect diary.entries == [Entry(sample_hall(), 0)]
}
