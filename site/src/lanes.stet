// The hall as it's played: the herald, and a lane for each line.
import ./cast { clerk_name }
import ./clock
import ./game
import ./hall { Desk, Line, line_count }
import ./herald { Herald }
import ./scene { Scene }
import ./tape { Tape, TapeLegend }

pub view Lanes() {
  <div
    class="play"
    class.running={game.shown.is_running()}
    class.hurried={game.shown.chosen() is not none}
    style.--minute="{clock.minute_length.ms()}ms"
  >
    <Herald/>
    <div class="hall light" key={game.shown.hall}>
      for desk in 0..line_count { <Lane desk={desk}/> }
    </div>
    <TapeLegend/>
  </div>
}

view Lane(desk: Desk) {
  live line = game.shown.hall.lines[desk]
  live name = clerk_name(game.cast_number, desk)

  <section
    class="lane desk-{desk}"
    class.chosen={game.shown.chosen() == desk}
    aria-label="{@name}’s line"
  >
    <ClerkCard name={@name} line={@line}/>
    <div class="room">
      <Scene afternoon={game.shown} cast_number={game.cast_number} desk={desk}/>
      <div class="floor">
        if game.shown.chosen() is not none {
          <Tape
            class="trail"
            aria-label="Petitions heard after tea"
            clerk={@line.clerk}
            queue={@line.waiting}
            elapsed={game.shown.race_minute()}
            span={game.shown.hall.longest_wait()}
          />
        }
      </div>
    </div>
    <div class="lane-end">
      if game.shown.chosen() is none {
        <button
          class="join"
          aria-label="Join {@name}’s line"
          disabled={not game.shown.can_join()}
          on.click={game.join(desk)}
        >
          "Join"
        </button>
      } else {
        <Stopwatch desk={desk} wait={@line.wait()}/>
      }
    </div>
  </section>
}

// A clerk's rates are left for the player to work out, until the race is over.
view ClerkCard(name: Str, line: Line) {
  <div class="clerk">
    if game.shown.phase is :settled(_) {
      <div class="nameplate"><h3>{name}</h3><span class="lure">{line.lure.label}</span></div>
      <p class="sum">
        <SumPart class="greeting" count={line.heads()} unit="greetings" rate={line.clerk.greeting}/>
        <SumPart
          class="reading"
          count={line.scrolls()}
          unit="scrolls"
          rate={line.clerk.per_scroll}
        />
      </p>
    } else {
      <h3>{name}</h3>
      <Tape
        class="ledger"
        aria-label="Petitions heard before tea"
        clerk={line.clerk}
        queue={line.heard}
        elapsed={game.shown.preview_minute()}
        span={game.shown.hall.preview_minutes()}
      />
    }
  </div>
}

view SumPart(count: Int, unit: Str, rate: Int, ...i) {
  <span><i ...></i>"{count} {unit} × {rate} min = {count * rate}"</span>
}

view Stopwatch(desk: Desk, wait: Int) {
  live has_arrived = game.shown.has_arrived(desk)
  live who = if game.shown.chosen() == desk { "You" } else { "Ghost" }

  <div
    class="stopwatch"
    class.arrived={@has_arrived}
    class.first={@has_arrived and desk == game.shown.hall.quickest}
  >
    <strong>"{min(game.shown.race_minute(), wait)} min"</strong>
    <span>
      if @has_arrived { "{@who} · {ordinal(game.shown.hall.place(desk))}" } else { {@who} }
    </span>
  </div>
}

table ordinal(place: Int) -> Str {
  1    => "1st"
  2    => "2nd"
  3    => "3rd"
  else => "4th"
}
