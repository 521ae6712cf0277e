// The report on the player's habits.
import widgets/dialog
import ./afternoon_list { AfternoonList }
import ./calendar { afternoons_per_term }
import ./diary { Entry }
import ./game
import ./habits
import ./lure { Lure }
import ./term_list { TermList }
import ./terms
import ./titles { advice, title_for }
import ./warning { Warning }

pub view Report() {
  <div class="parchment light">
    <Findings/>
    <div class="margin">
      if not game.listed_terms.is_empty() {
        <TermList
          on.choose={
            Window.focus("findings")
            game.show_report(value)
          }
        />
      }
      <p class="muted">
        "Every hall has one line with the fewest heads, one with the fewest scrolls, one that moved last and a dark horse with none of those. Each wins twice in a term of eight afternoons. To follow one more often than it wins is to overweight it."
      </p>
      if not game.entries.is_empty() {
        <footer class="row">
          <button
            on.click={
              if await dialog.confirm(
                "Erase all your afternoons?",
                accept: "Erase",
                is_destructive: true,
              ) {
                game.start_over()
              }
            }
          >
            "Start over"
          </button>
        </footer>
      }
    </div>
  </div>
}

view Findings() {
  live afternoons = game.scope.select(game.reportable)
  live entries = terms.entries_of(@afternoons)

  <article id="findings" class="report" tabindex="-1" aria-labelledby="scope">
    <header>
      <div id="scope" class="scope">{game.scope.label()}</div>
      <button class="primary" on.click={game.move_on_from_report()}>"Back to the hall"</button>
    </header>
    <Verdict entries={@entries}/>
    if not @entries.is_empty() {
      <dl class="stats">
        <div>
          <dt>"Quickest line picked"</dt>
          <dd>"{habits.count_right(@entries)} of {@entries.size}"</dd>
        </div>
        <div><dt>"Lost to your ghosts"</dt><dd>"{habits.minutes_lost(@entries)} min"</dd></div>
      </dl>
      for followed in Lure.all { <Gauge followed={followed} entries={@entries}/> }
      if game.scope is :term(_) { <AfternoonList afternoons={@afternoons}/> }
    }
  </article>
}

view Verdict(entries: [Entry]) {
  <h2>{title_for(entries) else "The court is still watching you"}</h2>
  match habits.verdict(entries) {
    :too_early => {
      left = afternoons_per_term - entries.size
      <p>"Play {left.with_noun("more afternoon", "more afternoons")} to earn your title."</p>
      <Warning lures={habits.forming(entries)}/>
    }
    :leaning(lures, is_clear) => {
      strength = if is_clear { "clearly" } else { "may" }
      for one in lures {
        <p>"You {strength} overweight {one.line}. {advice(one)}"</p>
      }
    }
    :sharp => <p>"You’re hard to fool, and no shortcut has a hold on you."</p>
    :scattered => <p>
      "No habit stands out yet. Weigh heads for a chatty clerk, and scrolls for a slow reader."
    </p>
  }
}

table gauge_heading(lure: Lure) -> Str {
  :fewest_heads   => "Head count"
  :fewest_scrolls => "Scroll count"
  :moved_last     => "Latest movement"
  :dark_horse     => "None of the three"
}

view Gauge(followed: Lure, entries: [Entry]) {
  live reliance = habits.reliance_on(followed, entries)

  <section class="gauge" class.over={habits.verdict(entries).names(followed)}>
    <header>
      <h3>{gauge_heading(followed)}</h3>
      <span class="cost">"Cost you {@reliance.minutes_lost} min"</span>
      <button
        class="small"
        aria-label="Practice {gauge_heading(followed)}"
        on.click={game.begin_practice(followed)}
      >
        "Practice"
      </button>
    </header>
    <Bar class="followed" label="You followed it" count={@reliance.followed} total={entries.size}/>
    <Bar label="It was quickest" count={@reliance.won} total={entries.size}/>
  </section>
}

view Bar(label: Str, count: Int, total: Int, ...p) {
  <p ...>
    <span>{label}</span>
    <svg viewBox="0 0 {total} 1" preserveAspectRatio="none" aria-hidden="true">
      <rect width={count} height="1"/>
    </svg>
    <b>"{count} of {total}"</b>
  </p>
}
