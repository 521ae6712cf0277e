import ./samples { entry_json, sample_hall }

test "an entry says what was followed, what won and what it cost" {
  entry = Entry(sample_hall(), 0)
  expect entry == Entry { followed: :fewest_heads, winner: :dark_horse, waited: 48, best: 30 }
  expect not entry.is_right() and entry.minutes_lost() == 18
  expect Entry(sample_hall(), 1).is_right()
}

test "an afternoon is recorded once, and only in its own diary" {
  var diary = Diary { seed: 5 }
  date = diary.next_date()
  expect diary.record(date, Entry(sample_hall(), 0))
  expect not diary.record(date, Entry(sample_hall(), 1))
  expect not diary.record(Date { seed: 6, number: 1 }, Entry(sample_hall(), 1))
  expect diary.entries == [Entry(sample_hall(), 0)]
}

fn is_readable(followed: Lure, winner: Lure, waited: Int) -> Bool {
  json.try_decode<Entry>(entry_json(followed, winner, waited)) is not none
}

// The best wait is 30 minutes.
test is_readable {
  :moved_last, :moved_last, 30 => true
  :moved_last, :moved_last, 31 => false
  :moved_last, :moved_last, 29 => false
  :moved_last, :dark_horse, 36 => true
  :moved_last, :dark_horse, 30 => false
  :moved_last, :dark_horse, 29 => false
}
