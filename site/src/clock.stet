// Lets the palace's minutes pass, for as long as the player can see them.
import ./game
import ./screens

const preview_minute = 520ms
const whole_race = 7s

// How long a palace minute lasts on the screen.
pub live minute_length = if game.shown.chosen() is none {
  preview_minute
} else {
  whole_race / game.shown.hall.longest_wait()
}

task run_clock {
  run while game.shown.is_running() and screens.current == :hall
  restart on @minute_length

  loop {
    await sleep(@minute_length)

    // A hidden tab gets no frames, so the clerks wait for the player to come back.
    if not Window.is_visible() { _ = await Window.next_frame() }
    game.tick()
  }
}
