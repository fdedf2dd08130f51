import ./views/map { CountyMap }

view Page() {
  <div class="game light">
    <header class="masthead"><h1>"The Loft " <em>"and the"</em> " Pole"</h1></header>
    <main>
      <section class="chart" aria-label="Map"><CountyMap/></section>
    </main>
  </div>
}
