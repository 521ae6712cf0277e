const chatty = Clerk { greeting: 5, per_scroll: 2 }

expect chatty.minutes_for(3) == 11
expect chatty.minutes_for_all([3, 1, 6]) == 35
expect chatty.minutes_for_all([]) == 0

expect reveals_rates([2, 2, 3])
expect not reveals_rates([2, 2, 2])
expect not reveals_rates([4])
expect not reveals_rates([])

test "progress matches a clerk who is followed minute by minute" (
  clerk: Clerk,
  queue: List<Petition>,
) {
  var minutes = List<Progress>()
  for served, petition in queue {
    minutes.grow_by(clerk.greeting, Progress { served, activity: :greeting })
    for scroll in 0..petition {
      minutes.grow_by(clerk.per_scroll, Progress { served, activity: :reading(scroll) })
    }
  }

  expect minutes.size == clerk.minutes_for_all(queue)
  minutes.grow_by(3, Progress { served: queue.size, activity: :resting })
  for minute, expected in minutes { expect clerk.progress(queue, minute) == expected }
}
