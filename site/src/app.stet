import ./state/playback
import ./views/flight_panel { FlightPanel }
import ./views/map { CountyMap }
import ./views/map_bar { MapBar }
import ./views/next_step { NextStep }
import ./views/plan_panel { PlanPanel }

view Page() {
  <div class="game light">
    <header class="masthead"><h1>"The Loft " <em>"and the"</em> " Pole"</h1></header>
    <main>
      <section class="chart" aria-label="Map"><CountyMap/><MapBar/></section>
      <section class="panel" aria-label="Today">
        if playback.is_showing and playback.flight is some(flight) {
          <FlightPanel flight={flight}/>
        } else {
          <PlanPanel/>
        }
        <footer><NextStep/></footer>
      </section>
    </main>
  </div>
}
