import widgets/dialog
import widgets/tabs
import ./calendar
import ./game
import ./lanes { Lanes }
import ./practice { halls_per_practice }
import ./report { Report }
import ./screens { Screen }
import ./stage { Stage }

// No handler erases the diary without asking, and nothing else writes to it but a pick.
claim before game.start_over() { dialog.confirm returned true }
claim never uses Storage.set except [game.start_over, game.join]

// A pick is only saved if the stage hands it over, and it hands over none from a detour.
claim before Storage.set { dialog.confirm returned true or Stage.join returned some(_) }

// Only these turn the stage to another real afternoon.
claim never uses Stage.turn_to except [
  game.begin_next_afternoon,
  game.move_on_from_report,
  game.start_over,
  game.follow_diary,
]

view Page() {
  <div class="palace dark">
    <header class="masthead">
      <h1>"Pick the Quicker Line"</h1>
      <span><Occasion/></span>
      <tabs.Tabs
        id="screens"
        aria-label="Screens"
        items={Screen.all}
        selected={screens.current}
        on.select={match value {
          :hall => screens.switch_to(:hall)
          :report => game.open_report()
        }}
      >
        view label(screen) { {screen.label} }
      </tabs.Tabs>
    </header>
    <main>
      <tabs.Panel id="screens">
        match screens.current {
          :hall => <Lanes/>
          :report => <Report/>
        }
      </tabs.Panel>
    </main>
    <dialog.ConfirmDialog/>
  </div>
}

view Occasion() {
  match game.detour {
    none => "Afternoon {game.date.number + 1} of {calendar.last_in_term(game.date.number) + 1}"
    some(:looking_back(date)) => "Looking back at afternoon {date.number + 1}"
    some(:practicing(practice)) => {
      <span>"Practice {practice.round() + 1} of {halls_per_practice}"</span>
      " · "
      <span>{practice.lure.label}</span>
    }
  }
}
