// Two tabs make random moves, and are compared with a model of what README.md says about saving.
import random
import test_tabs { BrowserTab, css, open_tab }
import ./hall { Desk }
import ./playing {
  erase_in, erase_notice, join_next, open_game, pick_notice, saved_diary, speaks_of_saving,
  wait_for_other_tabs, wait_for_result,
}
import ./samples { diary_of }

with test_tabs

type Move = pick | skip | start_over | reload | fill_or_make_room

// A diary is known by its picks. A tab has the saved one, unless its own latest save failed.
data ModelTab {
  picks: List<Desk> = [],
  has_own_seed: Bool = false,
  // The afternoon whose race or result is on show. Otherwise the tab shows its diary's next.
  played: Int? = none,
  is_pick_unsaved: Bool = false,
}

data Model {
  seed: u32 = 1,
  saved: List<Desk> = [],
  is_full: Bool = false,
  tabs: List<ModelTab> = [ModelTab {}, ModelTab {}],
}

// Makes a move in the tab at `seat`, both on the page and in the model.
fn Model.make(edit self, move: Move, tab: BrowserTab, seat: Int, edit rng: random.Rng) {
  match move {
    :pick => {
      desk = Desk(rng.below(4))
      if @tabs[seat].played is not none { wait_for_result() }
      join_next(tab, desk)
      expect speaks_of_saving(tab) == @is_full
      @tabs[seat].played = @tabs[seat].picks.size
      @tabs[seat].picks.push(desk)
      @tabs[seat].is_pick_unsaved = @is_full
      @save(tab, seat)
    }
    :skip => {
      if tab.has_text(css(".announcement"), "Your ghosts try the other three.") {
        tab.click("Skip")
      }

      is_told = @tabs[seat].played is not none and @tabs[seat].is_pick_unsaved
      expect speaks_of_saving(tab) == is_told and tab.is_visible(pick_notice) == is_told
    }
    :start_over => if not @tabs[seat].picks.is_empty() {
      erase_in(tab)
      expect speaks_of_saving(tab) == @is_full and tab.is_visible(erase_notice) == @is_full
      @tabs[seat] = ModelTab { has_own_seed: true }
      @save(tab, seat)
    }
    :reload => {
      tab.reload()
      @tabs[seat] = ModelTab { picks: @saved }
    }
    :fill_or_make_room => {
      @is_full = not @is_full
      tab.set_storage_full(@is_full)
    }
  }
}

// If there's room, this tab's diary becomes the saved one, and both tabs follow it.
fn Model.save(edit self, tab: BrowserTab, seat: Int) {
  if @is_full { return }

  saver = copy @tabs[seat]
  expect (saved_diary(tab).seed != @seed) == saver.has_own_seed
  @seed = saved_diary(tab).seed
  @saved = saver.picks
  edit other = @tabs[1 - seat]
  if saver.has_own_seed or other.has_own_seed { other.played = none }
  for edit each_tab in @tabs {
    each_tab.picks = saver.picks
    each_tab.has_own_seed = false
  }
}

fn Model.expect_shown(self, tabs: [BrowserTab]) {
  wait_for_other_tabs()
  expect saved_diary(tabs[0]) == diary_of(@seed, @saved)
  for seat, tab in tabs {
    number = @tabs[seat].played else @tabs[seat].picks.size
    expect tab.is_visible("Afternoon {number + 1} of {number / 8 * 8 + 8}")
    expect tab.is_visible("Start watching") == (@tabs[seat].played is none)
  }
}

// Counts a tab's afternoons in its report, and leaves it ready to watch. It mustn't be in a race.
fn Model.read_report(edit self, tab: BrowserTab, seat: Int) {
  count = @tabs[seat].picks.size
  tab.click("Report")
  if count > 0 { tab.click("All afternoons") }
  expect tab.texts(css(".stats div:first-child dd")).map(text => text.cut_last(' ').1?.to_int())
    == List.filled(min(count, 1), some(count))
  tab.click("Back to the hall")
  expect tab.is_visible("Afternoon {count + 1} of {count / 8 * 8 + 8}")
  @tabs[seat].played = none
}

// Picks are the likeliest, since the other moves only matter after one.
const moves_with_room: List<Move> = [:pick, :pick, :pick, :skip, :start_over, :reload]

const moves_with_failures: List<Move> = [
  :pick, :pick, :pick, :pick, :fill_or_make_room, :fill_or_make_room, :start_over, :reload,
]

// Races are left running here, while the other tab moves.
test "two tabs keep one diary, whatever is done in each" {
  set_time_limit(120s)
  var rng = random.new(each(0..10)), model = Model {}
  tabs = [open_game(), open_tab("/")]

  // With fewer than eight moves, no pick ends a term.
  for _ in 0..7 {
    seat = rng.below(2)
    move = moves_with_room[rng.below(moves_with_room.size)]
    model.make(move, tabs[seat], seat, edit rng)
    model.expect_shown(tabs)
  }
}

test "every change is saved and followed by both tabs, or else the player is told" {
  set_time_limit(120s)
  var rng = random.new(each(0..12)), model = Model { is_full: true }
  tabs = [open_game(), open_tab("/")]
  tabs[0].set_storage_full(true)
  for _ in 0..12 {
    seat = rng.below(2)
    model.read_report(tabs[seat], seat)
    move = moves_with_failures[rng.below(moves_with_failures.size)]
    model.make(move, tabs[seat], seat, edit rng)
    if move == :pick { model.make(:skip, tabs[seat], seat, edit rng) }
    model.expect_shown(tabs)
  }

  for seat, tab in tabs { model.read_report(tab, seat) }
}
