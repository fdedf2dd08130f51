import test_tabs { BrowserTab, css }
import ../helpers { open_game, saved_game, text_of }
import ../rules/game { Game, game_on }
import ../views/flight_panel { flight_of, released }

with test_tabs

const slider = "Minutes since the release"

fn slider_shown(tab: BrowserTab) -> Text {
  "{tab.value(slider)} of {tab.attribute(slider, "max") else "?"}"
}

// How far across the chart the compass's line ends, out of 300.
fn line_end(tab: BrowserTab) -> Text {
  path = tab.attribute(css(".line.cue-compass"), "d") else ""
  (path.cut_last('L').1 else "").cut(' ').0
}

fn short_flight() -> Game { released(Game(2), Point(104.0, 110.0), :clear) }

fn long_flight() -> Game { released(game_on(4, 1), Point(60.0, 110.0), :overcast) }

test "at minute 10, a short flight has the same slider and chart as one that lasts until dusk" {
  expect flight_of(short_flight()).minutes() < 60 and flight_of(long_flight()).minutes() == 180
  tab = open_game(each(short_flight(), long_flight()))
  tab.type(slider, "10")
  expect slider_shown(tab) == "10 of 180" and line_end(tab) == "16.7"
}

test "a slider that's moved past the end lands the flight, and then spans just its length" {
  flown = flight_of(short_flight())
  tab = open_game(short_flight())
  tab.type(slider, "100")
  expect saved_game(tab).stage == :landed
  expect slider_shown(tab) == "{flown.minutes()} of {flown.minutes()}"

  // From then on, the chart spans just the bird's own journey.
  tab.type(slider, "10")
  expect slider_shown(tab) == "10 of {flown.minutes()}"
  expect line_end(tab) == (3000.0 / F64(flown.journeys[0].minutes())).to_fixed(1)
}
