import widgets/dialog
import widgets/tooltips
import ./views/loft_book { LoftBook }
import ./views/map { CountyMap }
import ./views/map_bar { MapBar }
import ./views/masthead { Masthead }
import ./views/panel { Panel }

view Page() {
  <div class="game light">
    <Masthead/>
    <main>
      <section id="map" class="chart" aria-label="Map"><CountyMap/><MapBar/></section>
      <Panel/>
      <LoftBook/>
    </main>
    <dialog.ConfirmDialog/>
    <tooltips.Tooltips/>
  </div>
}
