// The course of one afternoon: watch, choose, and see the lines play out.
import ./clerk { Progress }
import ./hall { Desk, Hall, exact_minutes }

pub type Phase =
  | closed
  | watching(minute: Size)
  | choosing
  | rewatching(minute: Size)
  | racing(chosen: Desk, minute: Size)
  | settled(chosen: Desk)

pub type Afternoon { pub readonly hall: Hall, pub readonly phase: Phase }
  // These hold for any method that's added later too. The hall stays the same, a pick is final,
  // and the choice doesn't open before the preview's last petition has been shown.
  claim every method { @hall == old @hall }
  claim every method {
    if old @chosen() is not none { @chosen() == old @chosen() }
  }
  claim every method {
    if old @phase is :closed | :watching(_) and @phase is not :closed | :watching(_) {
      @phase == :choosing and old @preview_minute() + 1 >= @hall.preview_minutes()
    }
  }
  // A pick is judged on the lines that were on show: each held just the people who wait after tea,
  // with nobody half served.
  claim every method {
    if old @chosen() is none and @chosen() is not none {
      every desk: Desk {
        (old self).progress(desk).served == @hall.lines[desk].heard.size
          and (old self).progress(desk).activity == :resting
      }
    }
  }

pub fn Afternoon.new(take hall: Hall) -> Afternoon {
  claim result.phase == :closed and not result.can_join() and result.chosen() is none

  Afternoon { hall, phase: :closed }
}

// An afternoon whose race is already over, for looking back at.
pub fn Afternoon.ended(take hall: Hall, chosen: Desk) -> Afternoon {
  Afternoon { hall, phase: :settled(chosen) }
}

pub fn Afternoon.can_join(self) -> Bool { @phase == :choosing }

pub fn Afternoon.is_running(self) -> Bool {
  @phase is :watching(_) | :rewatching(_) | :racing(_, _)
}

pub fn Afternoon.chosen(self) -> Desk? {
  match @phase {
    :racing(chosen, _) | :settled(chosen) => chosen
    :closed | :watching(_) | :choosing | :rewatching(_) => none
  }
}

// How much of the preview has been shown.
pub fn Afternoon.preview_minute(self) -> Size {
  match @phase {
    :closed => 0
    :watching(minute) | :rewatching(minute) => minute
    :choosing | :racing(_, _) | :settled(_) => @hall.preview_minutes()
  }
}

// How long the player and the ghosts have been in line.
pub fn Afternoon.race_minute(self) -> Size {
  match @phase {
    :closed | :watching(_) | :choosing | :rewatching(_) => 0
    :racing(_, minute) => minute
    :settled(_) => @hall.longest_wait()
  }
}

// What a desk is doing now. Its `served` counts from when the doors opened.
pub fn Afternoon.progress(self, desk: Desk) -> Progress {
  // Before the choice, a line has stopped for tea exactly from the minute that its sum says.
  claim if @chosen() is none {
    (result.served == @hall.lines[desk].heard.size)
      == (@preview_minute() >= exact_minutes(@hall.lines[desk].clerk, @hall.lines[desk].heard))
  }

  // At tea nobody is half served, and nobody who's still waiting has been touched.
  claim if @phase == :choosing {
    result.served == @hall.lines[desk].heard.size and result.activity == :resting
  }

  // In the race, each petitioner leaves at the very minute that the sum says.
  claim if @phase is :racing(_, minute) {
    raced = @hall.lines[desk]
    gone = result.served - raced.heard.size
    0 <= gone <= raced.waiting.size
      and exact_minutes(raced.clerk, raced.waiting[..gone]) <= minute
      and (gone == raced.waiting.size
        or minute < exact_minutes(raced.clerk, raced.waiting[..gone + 1]))
  }

  line = @hall.lines[desk]
  if @chosen() is none { return line.clerk.progress(line.heard, @preview_minute()) }

  progress = line.clerk.progress(line.waiting, @race_minute())
  Progress { ..progress, served: line.heard.size + progress.served }
}

// Whether the player or the ghost in a line has reached its desk.
pub fn Afternoon.has_arrived(self, desk: Desk) -> Bool {
  // The race that's shown takes exactly as long as the sum says.
  claim result == (@chosen() is not none and @race_minute() >= @hall.lines[desk].wait())
  claim if @phase is :racing(_, minute) {
    result == (minute >= exact_minutes(@hall.lines[desk].clerk, @hall.lines[desk].waiting))
  }

  claim if @phase is :settled(_) { result }

  @chosen() is not none and @progress(desk).activity == :resting
}

// Opens the doors, or shows the preview again to a player who hasn't chosen yet.
pub fn Afternoon.watch(edit self) {
  claim @chosen() == old @chosen()
  claim if old @phase is :closed | :choosing {
    @is_running() and @preview_minute() == 0
  } else {
    identical(self, old self)
  }

  match @phase {
    :closed => @phase = :watching(0)
    :choosing => @phase = :rewatching(0)
    else => {}
  }
}

// Lets one minute pass.
pub fn Afternoon.tick(edit self) {
  claim @chosen() == old @chosen()

  // The choice opens only after every petition of the preview has been seen to finish.
  claim if @can_join() and not old @can_join() {
    every line in @hall.lines { line.moved_at() <= old @preview_minute() }
  }

  // No minute is skipped or repeated, so the choice does open, and the race does end.
  claim if old @phase is :watching(minute) | :rewatching(minute) {
    if minute + 1 < @hall.preview_minutes() {
      @is_running() and @preview_minute() == minute + 1
    } else {
      @phase == :choosing
    }
  }

  claim if old @phase is :racing(_, minute) {
    if every line in @hall.lines { line.wait() <= minute } {
      @phase is :settled(_)
    } else {
      @is_running() and @race_minute() == minute + 1
    }
  }

  claim if not old @is_running() { identical(self, old self) }

  @phase = match @phase {
    :watching(minute) | :rewatching(minute) if minute + 1 >= @hall.preview_minutes() => :choosing
    :watching(minute) => :watching(minute + 1)
    :rewatching(minute) => :rewatching(minute + 1)
    :racing(chosen, minute) if minute >= @hall.longest_wait() => :settled(chosen)
    :racing(chosen, minute) => :racing(chosen, minute + 1)
    :closed | :choosing | :settled(_) => return
  }
}

// Returns false unless the clerks are at tea.
pub fn Afternoon.join(edit self, desk: Desk) -> Bool {
  claim result == (old @phase == :choosing)
  claim if result { @chosen() == desk and @race_minute() == 0 } else { identical(self, old self) }
  claim if old @chosen() is not none { not result }

  if not @can_join() { return false }
  @phase = :racing(desk, 0)
  true
}

// Cuts short a replay or a race. The first viewing can't be skipped.
pub fn Afternoon.skip(edit self) {
  claim @chosen() == old @chosen()
  claim match old @phase {
    :rewatching(_) => @phase == :choosing
    :racing(_, _) => @phase is :settled(_)
    else => identical(self, old self)
  }

  match @phase {
    :rewatching(_) => @phase = :choosing
    :racing(chosen, _) => @phase = :settled(chosen)
    else => {}
  }
}
