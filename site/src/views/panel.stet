// The panel beside the map. Between flights, a tab brings back the last one to study, and an older
// one has a tab while it's open.
import widgets/tabs
import ../state/playback
import ../state/session
import ./finale { Finale }
import ./flight_panel { FlightPanel }
import ./next_step { NextStep }
import ./plan_panel { PlanPanel }
import ./winter_panel { WinterPanel }

fn tabs_for(newest: Size, reviewed: Size?) -> List<Size?> {
  if reviewed is none or reviewed == newest { [none, newest] } else { [none, newest, reviewed] }
}

pub view Panel() {
  <section class="panel" aria-label={if playback.is_reviewing { "Past flight" } else { "Today" }}>
    if not playback.has_flown_today and not session.summaries.is_empty() {
      newest = Size(session.summaries.size - 1)
      <tabs.Tabs
        id="panel"
        aria-label="Show"
        items={tabs_for(newest, playback.reviewed)}
        selected={playback.reviewed}
        on.select={playback.review(value)}
      >
        view label(position) {
          if position is none {
            "Today"
          } else if position == newest {
            "Last flight"
          } else {
            "Older flight"
          }
        }
      </tabs.Tabs>
      <tabs.Panel id="panel"><Contents/></tabs.Panel>
    } else {
      <Contents/>
    }
    <footer><NextStep/></footer>
  </section>
}

view Contents() {
  if playback.is_showing and playback.flight is some(flight) {
    <FlightPanel flight={flight}/>
  } else if session.game.stage == :winter {
    <WinterPanel/>
  } else if session.game.stage == :finished {
    <Finale/>
  } else {
    <PlanPanel/>
  }
}
