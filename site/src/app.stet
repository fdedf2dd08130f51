import ./views/map { CountyMap }
import ./views/plan_panel { PlanPanel }

view Page() {
  <div class="game light">
    <header class="masthead"><h1>"The Loft " <em>"and the"</em> " Pole"</h1></header>
    <main>
      <section class="chart" aria-label="Map"><CountyMap/></section>
      <section class="panel" aria-label="Today"><PlanPanel/></section>
    </main>
  </div>
}
