// The choices for the next flight, before the birds are let go.
import ../rules/county { distance_to_edge, loft }
import ../rules/game { Plan }
import ../rules/geometry { Point }
import ../rules/races { race_of }
import ../rules/sky { Weather }
import ./session

var pin: Point? = none
var weather = Weather.clear

// Birds are in the basket unless they're taken out, so these are the ids of those that stay behind.
var resting: List<Int> = []

pub live race = race_of(session.game.date.season)

pub live is_choosing_place = session.game.stage == :planning and not session.game.date.is_race_day()

pub live plan = Plan {
  origin: @pin else loft.toward(@race.place(), 0.6),
  weather: @weather,
  basket: session.game.birds
    .filter(bird => bird.whereabouts == :home and not @resting.has(bird.id))
    .map(bird => bird.id),
}

// The flight as it would be flown, after the club and the van have had their say.
pub live launch = session.game.launch(@plan)

pub fn move_pin(place: Point) { @pin = place }

// The pin stops at the edge of the map, as it does for a click.
pub fn aim_pin(bearing: F64, distance: F64) {
  move_pin(loft.moved(bearing, min(distance, distance_to_edge(bearing))))
}

pub fn choose_weather(choice: Weather) { @weather = choice }

pub fn set_basketed(id: Int, is_basketed: Bool) {
  @resting.retain(other => other != id)
  if not is_basketed { @resting.push(id) }
}

// A bird that sat out a toss shouldn't miss the race by an oversight, and each season has a new
// course to train for.
task start_afresh {
  restart on session.game.date.is_race_day(), session.game.seed

  @resting = []
  @pin = none
}
