// The announcement above the hall, which says what's happening and what to do next.
import icons { Icon }
import ./calendar
import ./cast { clerk_name }
import ./diary { Entry }
import ./game
import ./hall { Desk }
import ./notices { LostDiary, UnsavedPick, UnsavedStartOver }
import ./practice { Practice, halls_per_practice }
import ./warning { Warning }

pub view Herald() {
  <div class="herald">
    <PalaceClock minutes={game.shown.preview_minute() + game.shown.race_minute()}/>
    <div class="announcement" role="status"><Announcement/></div>
    <div class="actions"><Actions/></div>
  </div>
  if game.detour is some(:practicing(practice)) and practice.is_at_last_hall() {
    if game.shown.phase is :settled(chosen) { <Tally practice={practice} chosen={chosen}/> }
  }
}

view Announcement() {
  match game.shown.phase {
    :closed => {
      <h2>"Always in the wrong line?"</h2>
      <p>
        "Watch four palace clerks at work, then join the line that will get you to a desk first."
        <UnsavedStartOver/>
      </p>
      <LostDiary/>
    }
    :watching(_) | :rewatching(_) => {
      <h2>"Watch the clerks"</h2>
      <p>"Some are slow to say hello, and some are slow to read. None ever changes pace."</p>
    }
    :choosing => {
      <h2>"Tea break. Pick your line!"</h2>
      <p>"The clerks will all start again together. Whose line will be cleared first?"</p>
    }
    :racing(chosen, _) => {
      <h2>"You join {clerk_name(game.cast_number, chosen)}’s line"</h2>
      <p>"Your ghosts try the other three."<UnsavedPick/></p>
    }
    :settled(chosen) => <Outcome chosen={chosen}/>
  }
}

view Outcome(chosen: Desk) {
  live entry = Entry(game.shown.hall, chosen)
  live winner = clerk_name(game.cast_number, game.shown.hall.quickest)

  if @entry.is_right() {
    <h2 class="won">"You picked the quickest line!"</h2>
    <p>"You took {@entry.followed.line}, and today it paid off."<UnsavedPick/></p>
  } else {
    <h2>"A ghost beat you by {@entry.minutes_lost()} minutes"</h2>
    <p>
      "You took {@entry.followed.line}. The quickest was {@winner}’s, {@entry.winner.line}."
      <UnsavedPick/>
    </p>
  }
  <Warning lures={game.warning}/>
}

view Actions() {
  match game.shown.phase {
    :closed => <button class="primary" on.click={game.watch()}>
      <Icon name={icons.play}/>"Start watching"
    </button>
    :watching(minute) | :rewatching(minute) => {
      if game.shown.phase is :rewatching(_) { <button on.click={game.skip()}>"Skip"</button> }
      <p class="countdown">"Tea in {game.shown.hall.preview_minutes() - minute} min"</p>
    }
    :choosing => <button on.click={game.watch()}>
      <Icon name={icons.rotate_ccw}/>"Watch again"
    </button>
    :racing(_, _) | :settled(_) => match game.detour {
      none if game.date.number == calendar.last_in_term(game.date.number) => <Onward
        label="Read your report"
        on.go={game.open_report()}
      />
      none => <Onward label="Next afternoon" on.go={game.begin_next_afternoon()}/>
      some(:looking_back(_)) => <button
        class="primary"
        autofocus
        on.click={game.return_to_report()}
      >
        "Back to the report"
      </button>
      some(:practicing(practice)) if practice.is_at_last_hall() => <Skip/>
      some(:practicing(_)) => <Onward label="Next hall" on.go={game.begin_next_hall()}/>
    }
  }
}

// Both buttons keep their places, so a double click on Skip doesn't skip the result too.
view Onward(label: Str, on.go) {
  live is_racing = game.shown.is_running()

  <Skip/>
  <button class="primary" disabled={@is_racing} autofocus={not @is_racing} on.click={on.go()}>
    {label}
  </button>
}

view Skip() {
  <button class="skip" disabled={not game.shown.is_running()} on.click={game.skip()}>"Skip"</button>
}

// This follows a practice's last result.
view Tally(practice: Practice, chosen: Desk) {
  live score = practice.score(chosen)

  <div class="tally">
    <p id="tally">
      "You got {@score.right} of {halls_per_practice} right, and lost {@score.minutes_lost} min. "
      "{practice.lure.label} misled you {@score.misled.with_noun("time", "times")}."
    </p>
    <div class="actions">
      <button
        class="primary"
        autofocus
        aria-describedby="tally"
        on.click={game.begin_practice(practice.lure)}
      >
        "Practice again"
      </button>
      <button on.click={game.return_to_report()}>"Back to the report"</button>
    </div>
  </div>
}

// The doors open at one o'clock.
view PalaceClock(minutes: Int) {
  <svg
    class="clock"
    viewBox="-30 -30 60 60"
    role="img"
    aria-label="The time is {1 + minutes / 60}:{(minutes % 60).zero_pad(2)}"
  >
    <circle class="face" r="27"/>
    for hour in 0..12 { <path d="M0 -23 v4" transform="rotate({hour * 30})"/> }
    <path class="hand" d="M0 2 V-12" stroke-width="3.5" style.rotate="{30 + minutes / 2}deg"/>
    <path class="hand" d="M0 3 V-20" stroke-width="2.2" style.rotate="{minutes * 6}deg"/>
  </svg>
}
