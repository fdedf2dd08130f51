import widgets/dialog
import ./views/map { CountyMap }
import ./views/map_bar { MapBar }
import ./views/panel { Panel }

view Page() {
  <div class="game light">
    <header class="masthead"><h1>"The Loft " <em>"and the"</em> " Pole"</h1></header>
    <main>
      <section class="chart" aria-label="Map"><CountyMap/><MapBar/></section>
      <Panel/>
    </main>
    <dialog.ConfirmDialog/>
  </div>
}
