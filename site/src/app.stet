import ./lanes { Lanes }

view Page() {
  <div class="palace dark">
    <header class="masthead"><h1>"Pick the Quicker Line"</h1></header>
    <main><Lanes/></main>
  </div>
}
