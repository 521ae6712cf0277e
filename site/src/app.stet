import ./afternoon { Afternoon }
import ./cast
import ./dealer
import ./hall { line_count }
import ./scene { Scene }

var today = Afternoon(dealer.deal(1, 0))

view Page() {
  <div class="palace dark">
    <header class="masthead"><h1>"Pick the Quicker Line"</h1></header>
    <main class="hall light">
      for desk in 0..line_count {
        <section class="lane desk-{desk}">
          <div class="clerk"><h3>{cast.clerk_name(0, desk)}</h3></div>
          <div class="room"><Scene afternoon={@today} number={0} desk={desk}/></div>
        </section>
      }
    </main>
  </div>
}
