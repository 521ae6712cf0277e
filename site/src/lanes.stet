// The hall as it's played: the herald, and a lane for each line.
import ./cast { clerk_name }
import ./game
import ./hall { Desk, Line, line_count }
import ./herald { Herald }
import ./scene { Scene }
import ./tape { Tape, TapeLegend }

pub view Lanes() {
  <div
    class="play"
    class.running={game.today.is_running()}
    class.hurried={game.today.chosen() is not none}
    style.--minute="{game.minute_length.ms()}ms"
  >
    <Herald/>
    <div class="hall light" key={game.date}>
      for desk in 0..line_count { <Lane desk={desk}/> }
    </div>
    <TapeLegend/>
  </div>
}

view Lane(desk: Desk) {
  live line = game.today.hall.lines[desk]
  live name = clerk_name(game.date.number, desk)

  <section
    class="lane desk-{desk}"
    class.chosen={game.today.chosen() == desk}
    aria-label="{@name}’s line"
  >
    <ClerkCard name={@name} line={@line}/>
    <div class="room">
      <Scene afternoon={game.today} number={game.date.number} desk={desk}/>
      <div class="floor">
        if game.today.chosen() is not none {
          <Tape
            class="trail"
            aria-label="Petitions heard after tea"
            clerk={@line.clerk}
            queue={@line.waiting}
            elapsed={game.today.race_minute()}
            span={game.today.hall.longest_wait()}
          />
        }
      </div>
    </div>
    <div class="lane-end">
      if game.today.chosen() is none {
        <button
          class="join"
          aria-label="Join {@name}’s line"
          disabled={not game.today.can_join()}
          on.click={game.join(desk)}
        >
          "Join"
        </button>
      } else {
        <Stopwatch desk={desk} wait={@line.wait()}/>
      }
    </div>
  </section>
}

// A clerk's rates are left for the player to work out, until the race is over.
view ClerkCard(name: Str, line: Line) {
  <div class="clerk">
    if game.today.phase is :settled(_) {
      <div class="nameplate"><h3>{name}</h3><span class="lure">{line.lure.label}</span></div>
      <p class="sum">
        <Term class="greeting" count={line.heads()} unit="greetings" rate={line.clerk.greeting}/>
        <Term class="reading" count={line.scrolls()} unit="scrolls" rate={line.clerk.per_scroll}/>
      </p>
    } else {
      <h3>{name}</h3>
      <Tape
        class="ledger"
        aria-label="Petitions heard before tea"
        clerk={line.clerk}
        queue={line.heard}
        elapsed={game.today.preview_minute()}
        span={game.today.hall.preview_minutes()}
      />
    }
  </div>
}

view Term(count: Int, unit: Str, rate: Int, ...i) {
  <span><i ...></i>"{count} {unit} × {rate} min = {count * rate}"</span>
}

view Stopwatch(desk: Desk, wait: Int) {
  live has_arrived = game.today.has_arrived(desk)
  live who = if game.today.chosen() == desk { "You" } else { "Ghost" }

  <div
    class="stopwatch"
    class.arrived={@has_arrived}
    class.first={@has_arrived and desk == game.today.hall.quickest}
  >
    <strong>"{min(game.today.race_minute(), wait)} min"</strong>
    <span>
      if @has_arrived { "{@who} · {ordinal(game.today.hall.place(desk))}" } else { {@who} }
    </span>
  </div>
}

table ordinal(place: Int) -> Str {
  1    => "1st"
  2    => "2nd"
  3    => "3rd"
  else => "4th"
}
