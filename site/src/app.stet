import widgets/dialog
import widgets/tooltips
import ./rules/game { Game }
import ./state/session
import ./views/form_card { OpenCard }
import ./views/loft_book { LoftBook }
import ./views/map { CountyMap }
import ./views/map_bar { MapBar }
import ./views/masthead { Masthead }
import ./views/panel { Panel }
import ./views/presses

// Neither of these can be undone, so no handler does them until the player has said yes to it.
claim before session.start_over() { dialog.confirm(accept: "Start over") returned true }
claim before session.retire(_) { dialog.confirm(accept: "Retire") returned true }
claim never uses Game.new except [session.start_over, session.first_game]
claim never uses Game.retire except [session.retire]

// These can't be undone either, and don't ask. So no button may skip the check for a double press.
claim before session.release(_) { presses.accept returned true }
claim before session.move_on() { presses.accept returned true }
claim before session.breed(_, _) { presses.accept returned true }
claim before session.open_season() { presses.accept returned true }

view Page() {
  <div class="game light">
    <Masthead/>
    if session.is_unreadable {
      <p class="alert warning unreadable" role="alert">
        "Your saved game couldn’t be read. If you play on, this loft will take its place."
      </p>
    }
    <main>
      <section id="map" class="chart" aria-label="Map"><CountyMap/><MapBar/></section>
      <Panel/>
      <LoftBook/>
    </main>
    <OpenCard/>
    <dialog.ConfirmDialog/>
    <tooltips.Tooltips/>
  </div>
}
