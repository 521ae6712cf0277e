// The game's state, which is the afternoon and the report that are on show, and the player's moves.
import ./afternoon { Afternoon }
import ./diary { Date, Entry }
import ./hall { Desk }
import ./lure { Lure }
import ./saving
import ./screens
import ./stage { Stage }
import ./terms { Played, Scope }

pub live keeper = saving.diary_keeper(on.outside_change: follow_diary())
pub live entries = @keeper.diary.entries

var on_stage = Stage(@keeper.diary.next_date())
pub live date = @on_stage.date
pub live shown = @on_stage.shown()
pub live cast_number = @on_stage.cast_number()
pub live detour = @on_stage.detour?.purpose
pub live warning = @on_stage.warning(@entries)

// These are the afternoons that the report may speak of.
live racing = if @on_stage.today.phase is :racing(_, _) { some(@date.number) } else { none }
pub live reportable = terms.played(@entries, @racing)
pub live listed_terms = terms.terms_of(@reportable)
pub var scope = Scope.term(0)

pub fn watch() {
  @keeper.dismiss_loss()
  @on_stage.watch()
  screens.scroll_to_top()
}

// The choice is saved at once, so reloading in the middle of a losing race doesn't undo it.
pub fn join(desk: Desk) {
  // A tab that was frozen may only now learn that another has played this afternoon. Once it has
  // followed the diary, a real afternoon that's still at tea is the diary's next.
  @keeper.read_again()
  follow_diary()

  entry = @on_stage.join(desk) else return
  @keeper.record(@date, entry)
}

pub fn tick() { @on_stage.tick() }

pub fn skip() { @on_stage.skip() }

pub fn begin_next_afternoon() {
  turn_to_next_date()
  watch()
}

pub fn open_report() { show_report(terms.opening_scope(@listed_terms)) }

pub fn show_report(wanted: Scope) {
  @on_stage.end_detour()
  @scope = wanted
  screens.switch_to(:report)
}

pub fn return_to_report() { show_report(@scope) }

pub fn can_look_back(one: Played) -> Bool {
  stage.result_of(date_of(one.number), one.entry) is not none
}

pub fn look_back(number: Size) {
  if @on_stage.look_back(date_of(number), @entries[number]) { screens.switch_to(:hall) }
}

// The halls owe nothing to the diary's seed, so they tell nothing of afternoons to come.
pub fn begin_practice(lure: Lure) {
  @on_stage.begin_practice(Random.bytes(8).load_le64(0), lure)
  screens.switch_to(:hall)
}

pub fn begin_next_hall() {
  @on_stage.begin_next_hall()
  screens.scroll_to_top()
}

// This is Back to the hall. A term's last result leads only to the report, so this is the way on
// from there. Unlike the Hall tab, it leaves behind an afternoon that's over.
pub fn move_on_from_report() {
  is_over = match @on_stage.today.phase {
    :settled(_) => true
    // If another tab's save has taken this pick's place, the result would count for nothing.
    :racing(_, _) => not has_pick(@date, @on_stage.today)
    else => false
  }

  if is_over { turn_to_next_date() }
  screens.switch_to(:hall)
}

pub fn start_over() {
  @keeper.start_over()
  turn_to_next_date()
  screens.switch_to(:hall)
}

// Brings what's on show into line with a diary that another tab may have changed.
fn follow_diary() {
  // An afternoon that has been played or erased in another tab can't be played here.
  next = @keeper.diary.next_date()
  if next.seed != @date.seed or (@on_stage.today.chosen() is none and next != @date) {
    turn_to_next_date()
  }

  // Nor can a pick that's gone be looked back at, or an erased term reported on.
  if @detour is some(:looking_back(past)) and not has_pick(past, @shown) {
    @on_stage.end_detour()
    screens.switch_to(:hall)
  }

  if @scope is :term(_) and @scope.select(@reportable).is_empty() {
    @scope = terms.opening_scope(@listed_terms)
  }
}

// Whether the diary has the pick that was made in this afternoon.
fn has_pick(played_on: Date, afternoon: Afternoon) -> Bool {
  desk = afternoon.chosen() else return false
  played_on.seed == @keeper.diary.seed
    and @entries.get(played_on.number) == Entry(afternoon.hall, desk)
}

fn turn_to_next_date() { @on_stage.turn_to(@keeper.diary.next_date()) }

fn date_of(number: Size) -> Date { Date { seed: @keeper.diary.seed, number } }
