// Opening a flight from the log, and the notice that says that it's past.
import icons { Icon }
import ../rules/calendar { Date }
import ../rules/flight { Launch }
import ../state/planner
import ../state/playback
import ./presses
import ./words { flight_words, pole_words }

// The log is a long way below the map.
fn open(position: Size) {
  playback.review(position)
  Window.focus("past-flight")
  Window.scroll_into_view("map")
}

// It goes in a table's row, and a press anywhere in that row opens the flight.
pub view FlightLink(position: Size, date: Date, on.open) {
  <button
    class="link row-link"
    class.race={date.is_race_day()}
    disabled={not playback.can_review}
    aria-current={if playback.reviewed == position { some("true") } else { none }}
    on.click={
      if presses.accept(event) {
        open(position)
        on.open()
      }
    }
  >
    {flight_words(date)}
  </button>
}

fn plan_again(launch: Launch) {
  planner.repeat(launch)
  playback.review(none)
}

pub view PastNotice(launch: Launch) {
  <div id="past-flight" tabindex="-1">
    <Icon name={icons.history}/>
    <p>
      <strong>"A past flight"</strong>
      "{flight_words(launch.date)}. "
      <span>"Pole {pole_words(launch.declination).lower_ascii()}."</span>
    </p>
    if planner.can_repeat(launch) {
      <button class="small" on.click={if presses.accept(event) { plan_again(launch) }}>
        "Plan this again"
      </button>
    }
  </div>
}
