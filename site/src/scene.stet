// The picture of one line. It only says where everyone stands this minute, and the style sheet
// walks them there.
import ./afternoon { Afternoon }
import ./cast
import ./clerk { Progress }
import ./figures { Ghost, Petitioner, Player }
import ./furniture { ClerkAtDesk, Room }
import ./hall { Desk }

const front_of_line = 148
const spacing = 58

pub view Scene(afternoon: Afternoon, cast_number: Size, desk: Desk) {
  live line = afternoon.hall.lines[desk]
  live queue = @line.heard + @line.waiting
  live progress = shown_progress(afternoon, desk)

  <svg
    class="scene"
    viewBox="0 0 590 116"
    role="img"
    aria-label={describe(@queue[@progress.served..])}
  >
    <Room/>
    <ClerkAtDesk
      skin={cast.clerk_skin(cast_number, desk)}
      activity={@progress.activity}
      scrolls={@queue.get(@progress.served) else 0}
    />
    for person, scrolls in @queue key person {
      <InLine class="petitioner" place={person - @progress.served}>
        <Petitioner
          outfit={cast.outfit(cast_number, desk, person)}
          scrolls={scrolls}
          held={still_held(scrolls, person, @progress)}
        />
      </InLine>
    }
    if afternoon.chosen() is some(chosen) {
      <InLine
        class={if chosen == desk { "player" } else { "ghost-copy" }}
        place={@queue.size - @progress.served}
      >
        if chosen == desk { <Player/> } else { <Ghost/> }
      </InLine>
    } else if afternoon.can_join() {
      <InLine class="tempted" place={@queue.size - @progress.served}><Player/></InLine>
    }
  </svg>
}

// After the race the line is put back as it stood at tea, so the player can see what misled them.
fn shown_progress(afternoon: Afternoon, desk: Desk) -> Progress {
  if afternoon.phase is not :settled(_) { return afternoon.progress(desk) }
  Progress { served: afternoon.hall.lines[desk].heard.size, activity: :resting }
}

// Place 0 is at the desk, and those who've been served have places below that.
view InLine(place: Int, children: view(), ...g) {
  <g ...>
    <g
      class="walker"
      class.gone={place < 0}
      style.transform="translate({front_of_line + max(place, -1) * spacing}px, 107px)"
      style.--place="{max(place, 0)}"
    >
      // Changing feet restarts the waddle at each step.
      <g class={if place % 2 == 0 { "left-foot" } else { "right-foot" }}>
        children()
      </g>
    </g>
  </g>
}

fn still_held(scrolls: Int, person: Int, progress: Progress) -> Int {
  if person < progress.served { return 0 }
  if person == progress.served and progress.activity is :reading(scroll) {
    return scrolls - scroll - 1
  }

  scrolls
}

fn describe(queue: [clerk.Petition]) -> Text {
  if queue.is_empty() { return "Every petitioner has been heard." }
  "Scrolls carried, from the front: {queue.map(scrolls => "{scrolls}").join(", ")}"
}
