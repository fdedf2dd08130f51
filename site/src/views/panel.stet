// The panel beside the map. Between flights, a tab brings back the last one to study.
import widgets/tabs
import ../state/playback
import ../state/session
import ./finale { Finale }
import ./flight_panel { FlightPanel }
import ./next_step { NextStep }
import ./plan_panel { PlanPanel }
import ./winter_panel { WinterPanel }

pub view Panel() {
  <section class="panel" aria-label="Today">
    if playback.can_review {
      <tabs.Tabs
        id="panel"
        aria-label="Show"
        items={[false, true]}
        selected={playback.is_reviewing}
        on.select={playback.set_reviewing(value)}
      >
        view label(is_review) {
          if is_review { "Last flight" } else { "Today" }
        }
      </tabs.Tabs>
      <tabs.Panel id="panel"><Contents/></tabs.Panel>
    } else {
      <Contents/>
    }
    <footer><NextStep/></footer>
  </section>
}

view Contents() {
  if playback.is_showing and playback.flight is some(flight) {
    <FlightPanel flight={flight}/>
  } else if session.game.stage == :winter {
    <WinterPanel/>
  } else if session.game.stage == :finished {
    <Finale/>
  } else {
    <PlanPanel/>
  }
}
