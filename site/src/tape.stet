// A strip that shows where a clerk's minutes go, with a block for each greeting and each scroll.
import ./clerk { Clerk, Petition }

// The strip's whole width stands for `span` minutes, and it's uncovered as far as `elapsed`.
pub view Tape(clerk: Clerk, queue: [Petition], elapsed: Size, span: Int, ...ol) {
  live served = clerk.progress(queue, elapsed).served

  <ol class="tape" style.--covered="{100.0 - percent(elapsed, span)}%" ...>
    for person, scrolls in queue key person {
      minutes = clerk.minutes_for(scrolls)
      <li style.width="{percent(minutes, span)}%">
        <div class="blocks">
          <i class="greeting" style.flex-grow={clerk.greeting}></i>
          for _ in 0..scrolls { <i class="reading" style.flex-grow={clerk.per_scroll}></i> }
        </div>
        if person < @served {
          <span class="took">
            <span class="sr-only">"{scrolls.with_noun("scroll", "scrolls")} took "</span>
            "{minutes}"
            <span class="unit">" min"</span>
          </span>
        }
      </li>
    }
  </ol>
}

pub view TapeLegend() {
  <p class="legend">
    <span><i class="greeting"></i>"Greeting a petitioner"</span>
    <span><i class="reading"></i>"Reading one scroll"</span>
    <span>"A wait is exactly the sum of these. There’s no luck in it."</span>
  </p>
}

fn percent(part: Int, whole: Int) -> F64 { (100.0 * F64(part) / F64(whole)).round_to(2) }
