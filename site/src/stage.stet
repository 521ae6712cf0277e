// What the hall shows: the real afternoon, or a detour that the real one waits for.
import ./afternoon { Afternoon }
import ./calendar
import ./dealer { deal, no_lure_wins_thrice }
import ./diary { Date, Entry }
import ./habits
import ./hall { Desk, line_count }
import ./lure { Lure }
import ./practice { Practice }

pub type Purpose = looking_back(date: Date) | practicing(practice: Practice)

// `cast_number` chooses its names and clothes, as a real afternoon's own number does.
pub type Detour { afternoon: Afternoon, cast_number: Size, pub readonly purpose: Purpose }
  claim match @purpose {
    // A past afternoon stays over, so no line can be joined in it.
    :looking_back(_) => @afternoon.phase is :settled(_)
    // The hall that's played in a practice is the one that was dealt for that round.
    :practicing(practice) => @afternoon.hall == practice.halls[practice.picks.size]
  }

pub type Stage {
  pub readonly date: Date,
  pub readonly today: Afternoon,
  pub readonly detour: Detour?,
}
  // Beginning a detour, ending it and all that's done in it leave the real afternoon as it was.
  // Only the diary moves it on. This holds for any method that's added later too.
  claim every method except [turn_to] {
    if old @detour is not none or @detour is not none {
      @date == old @date and @today == old @today
    }
  }

pub fn Stage.new(date: Date) -> Stage {
  Stage { date, today: Afternoon(deal(date.seed, date.number)), detour: none }
}

pub fn Stage.turn_to(edit self, date: Date) {
  claim @detour == old @detour

  self = Stage { ..Stage(date), detour: @detour }
}

pub fn Stage.shown(self) -> read Afternoon {
  if @detour is some(detour) { detour.afternoon } else { @today }
}

// Which names and clothes are on show.
pub fn Stage.cast_number(self) -> Size { @detour?.cast_number else @date.number }

pub fn Stage.watch(edit self) {
  if edit @detour is some(detour) { detour.afternoon.watch() } else { @today.watch() }
}

pub fn Stage.tick(edit self) {
  if edit @detour is some(detour) { detour.afternoon.tick() } else { @today.tick() }
}

pub fn Stage.skip(edit self) {
  if edit @detour is some(detour) { detour.afternoon.skip() } else { @today.skip() }
}

// Returns the entry to save, which only a real pick has.
pub fn Stage.join(edit self, desk: Desk) -> Entry? {
  claim (result is not none) == (old @detour is none and old @today.can_join())
  claim if result is some(entry) {
    entry == Entry(@today.hall, desk) and @today.chosen() == desk
  }

  if edit @detour is some(detour) {
    _ = detour.afternoon.join(desk)
    return none
  }

  if @today.join(desk) { Entry(@today.hall, desk) } else { none }
}

// The habits that the result on show warns of, given the diary's entries.
pub fn Stage.warning(self, entries: [Entry]) -> List<Lure> {
  // Only a real afternoon has any, once its race has ended, and never a term's eighth.
  spec is_real_result = @detour is none and @today.phase is :settled(_)
  claim if not is_real_result or @date.number % 8 == 7 { result.is_empty() }

  // They go by its own term, up to and including it, whatever has been played since.
  claim if is_real_result and @date.number < entries.size {
    result == habits.forming(entries[@date.number / 8 * 8..@date.number + 1])
  }

  if @detour is not none or @today.phase is not :settled(_) { return [] }

  // Another tab may have erased this afternoon.
  if @date.number >= entries.size { return [] }
  habits.forming(entries[calendar.first_in_term(@date.number)..@date.number + 1])
}

// Whoever takes one kind of line in the first five halls that a term deals is warned of it by the
// fifth result, and of no other.
pub proof fn five_of_a_kind_are_warned_of(stage: Stage, entries: [Entry], term: Size, habit: Lure) {
  require stage.detour is none and stage.today.phase is :settled(_)
  require stage.date.number == term * 8 + 4 and stage.date.number < entries.size
  require every day in 0..5 { deal(stage.date.seed, term * 8 + day) returns _ }
  require every day, entry in entries[term * 8..term * 8 + 5] {
    hall = deal(stage.date.seed, term * 8 + day)
    entry.followed == habit and entry.winner == hall.lines[hall.quickest].lure
  }

  claim if stage.warning(entries) returns warned { warned == [habit] }

  spec five = entries[term * 8..term * 8 + 5]
  no_lure_wins_thrice(stage.date.seed, term, five.map(entry => entry.winner), habit)
  habits.a_plain_habit_is_warned_of(habit, five)
}

// Returns how a saved afternoon ended, or none if its entry disagrees with its hall.
pub fn result_of(date: Date, entry: Entry) -> Afternoon? {
  spec dealt = deal(date.seed, date.number)
  claim (result is none) == every desk: Desk { Entry(dealt, desk) != entry }
  claim if result is some(past) {
    past.hall == dealt and past.phase is :settled(desk) and Entry(dealt, desk) == entry
  }

  hall = deal(date.seed, date.number)
  for desk in 0..line_count {
    if Entry(hall, desk) == entry { return Afternoon.ended(hall, desk) }
  }

  none
}

// Returns false if there's no result to show.
pub fn Stage.look_back(edit self, date: Date, entry: Entry) -> Bool {
  afternoon = result_of(date, entry) else return false
  @detour = Detour { afternoon, cast_number: date.number, purpose: :looking_back(date) }
  true
}

// Names come round every eight afternoons. A practice uses the four sets before today's, so that no
// clerk whom the player is in the middle of watching turns up with another pace.
pub fn Stage.begin_practice(edit self, seed: u64, lure: Lure) {
  @detour = practice_hall(Practice(seed, lure), @date.number + 4)
}

// Does nothing unless a practice's race is over, and it has another hall.
pub fn Stage.begin_next_hall(edit self) {
  some(Detour { afternoon, cast_number, purpose: :practicing(so_far) }) = @detour else return
  :settled(chosen) = afternoon.phase else return
  var practice = so_far
  if practice.move_on(chosen) { @detour = practice_hall(practice, cast_number + 1) }
}

fn practice_hall(take practice: Practice, cast_number: Size) -> Detour {
  var afternoon = Afternoon(practice.hall())
  afternoon.watch()
  Detour { afternoon, cast_number, purpose: :practicing(practice) }
}

pub fn Stage.end_detour(edit self) { @detour = none }
