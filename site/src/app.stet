import widgets/dialog
import widgets/tooltips
import ./rules/game { Game }
import ./state/session
import ./views/loft_book { LoftBook }
import ./views/map { CountyMap }
import ./views/map_bar { MapBar }
import ./views/masthead { Masthead }
import ./views/panel { Panel }

// Neither of these can be undone, so no handler does them until the player has said yes.
claim before session.start_over() { dialog.confirm returned true }
claim before session.retire(_) { dialog.confirm returned true }
claim never uses Game.retire except [session.retire]

view Page() {
  <div class="game light">
    <Masthead/>
    <main>
      <section id="map" class="chart" aria-label="Map"><CountyMap/><MapBar/></section>
      <Panel/>
      <LoftBook/>
    </main>
    <dialog.ConfirmDialog/>
    <tooltips.Tooltips/>
  </div>
}
