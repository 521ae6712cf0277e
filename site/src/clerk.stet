// How long a clerk takes. Every time is a whole number of minutes on the palace clock.

pub const most_scrolls = 6

// A petition is known by the number of scrolls that its petitioner carries.
pub type Petition = Int where 1 <= it <= most_scrolls
pub type Rate = Int where 1 <= it <= 9

// A clerk greets each petitioner, and then reads their scrolls one at a time.
pub data Clerk { greeting: Rate, per_scroll: Rate }

// While a clerk is reading, `scroll` counts from 0.
pub type Activity = greeting | reading(scroll: Int) | resting

pub fn Clerk.minutes_for(self, petition: Petition) -> Int { @greeting + petition * @per_scroll }

pub fn scrolls_in(queue: [Petition]) -> Int { queue.sum(petition => Int(petition)) }

pub fn Clerk.minutes_for_all(self, queue: [Petition]) -> Int {
  claim result == queue.size * @greeting + scrolls_in(queue) * @per_scroll

  var minutes = 0
  for petition in queue { minutes += @minutes_for(petition) }

  minutes
}

// How far a clerk has got with a queue. `served` counts the petitions that are finished.
pub data Progress { served: Size, activity: Activity }

// Returns how things stand once the clerk has worked on a queue for `elapsed` minutes.
pub fn Clerk.progress(self, queue: [Petition], elapsed: Size) -> Progress {
  // A petitioner leaves at the very minute that the sum says, and the clerk never dawdles.
  claim result.served <= queue.size
  claim @minutes_for_all(queue[..result.served]) <= elapsed
  claim result.served == queue.size or elapsed < @minutes_for_all(queue[..result.served + 1])
  claim (result.activity == :resting) == (result.served == queue.size)
  claim (result.activity == :resting) == (elapsed >= @minutes_for_all(queue))

  var left: Int = elapsed
  for served, petition in queue {
    invariant 0 <= left and left == elapsed - @minutes_for_all(queue[..served])

    prove scrolls_in(queue[..served + 1]) == scrolls_in(queue[..served]) + petition
    if left < @greeting { return Progress { served, activity: :greeting } }
    if left < @minutes_for(petition) {
      return Progress { served, activity: :reading((left - @greeting) / @per_scroll) }
    }

    left -= @minutes_for(petition)
  }

  Progress { served: queue.size, activity: :resting }
}

// Two petitions of different sizes give two equations, which is enough for two unknown rates.
pub fn reveals_rates(heard: [Petition]) -> Bool { heard.any(petition => petition != heard[0]) }

// No other pair of rates could explain the times of such petitions.
pub proof fn only_one_clerk_fits(heard: [Petition], clerk: Clerk, guess: Clerk) {
  require reveals_rates(heard)
  require every petition in heard { guess.minutes_for(petition) == clerk.minutes_for(petition) }
  claim guess == clerk
}
