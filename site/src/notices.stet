// What the player is told when saving goes wrong. These are lines of the announcement, since the
// storage library's own notice would cover a clerk.
import ./game

// This goes in a race and its result. A real afternoon's pick is this tab's latest change to the
// diary. The race says it too, since a reload would leave the result unseen.
pub view UnsavedPick() {
  if game.keeper.is_pick_unsaved and game.detour is none {
    <strong class="unsaved">" This pick couldn’t be saved on this device."</strong>
  }
}

pub view UnsavedStartOver() {
  if game.keeper.is_start_over_unsaved {
    <strong class="unsaved">
      " Start over couldn’t be saved on this device, so a reload may undo it."
    </strong>
  }
}

pub view LostDiary() {
  if game.keeper.has_lost_diary {
    <p class="lost-diary">"Your saved afternoons couldn’t be read, so a new diary begins."</p>
  }
}
