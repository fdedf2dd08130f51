// The choices for the next flight, before the birds are let go. They're saved beside the game.
import json { Json }
import storage
import ../rules/calendar { Date }
import ../rules/county { distance_to_edge, loft }
import ../rules/flight { Launch }
import ../rules/game { Plan }
import ../rules/geometry { Point, whole }
import ../rules/races { race_of }
import ../rules/saves { is_believable }
import ../rules/sky { Weather }
import ./session

// Birds are in the basket unless they're taken out, so `resting` has the ids of those that stay.
data Choices {
  date: Date = Date {},
  pin: Point? = none,
  weather: Weather = :clear,
  resting: List<Int> = [],
}

Choices is Json

// A bird that sat out a toss shouldn't miss the race by an oversight, and each season has a new
// course to train for. So only the weather lasts beyond a season's tosses, or beyond its race.
fn Choices.carried_to(self, date: Date) -> Choices {
  is_current = @date.season == date.season and @date.is_race_day() == date.is_race_day()
  if is_current { self } else { Choices { date, weather: @weather } }
}

fn read_choices(text: Str) -> Choices? {
  found = try json.try_decode<Choices>(text)
  if found.pin is some(pin) and not is_believable(pin) { none } else { found }
}

live saved = storage.slot("plan", Choices {}, from_text: read_choices)
live choices = @saved.value.carried_to(session.game.date)

pub live race = race_of(session.game.date.season)

pub live is_choosing_place = session.game.stage == :planning and not session.game.date.is_race_day()

pub live plan = Plan {
  origin: @choices.pin else loft.toward(@race.place(), 0.6),
  weather: @choices.weather,
  basket: session.game.birds
    .filter(bird => bird.whereabouts == :home and not @choices.resting.has(bird.id))
    .map(bird => bird.id),
}

// The flight as it would be flown, after the club and the van have had their say.
pub live launch = session.game.launch(@plan)

// `place` is none until the player has moved the pin. If its direction has been turned since they
// last chose a place or a distance, `turned_from` is where it was before that. Only `place` is
// saved.
pub data Pin { place: Point? = none, turned_from: Point? = none }

var last_put = Pin {}

// Another tab or a new day may have moved it since.
pub live pin = if @last_put.place == @choices.pin { @last_put } else { Pin { place: @choices.pin } }

pub fn put_pin(pin: Pin) {
  @last_put = pin
  @saved.set(Choices { ..@choices, pin: pin.place })
}

pub fn move_pin(place: Point) { put_pin(Pin { place }) }

// The pin stops at the edge of the map, as it does for a click.
fn place_on_map(bearing: F64, distance: F64) -> Point {
  loft.moved(bearing, min(distance, distance_to_edge(bearing)))
}

pub fn choose_distance(distance: F64) {
  move_pin(place_on_map(loft.bearing_to(@launch.origin), distance))
}

pub fn direction_of(place: Point) -> Int { whole(loft.bearing_to(place)).floor_mod(360) }

// Each turn starts from the place that was chosen, so an edge that stopped the last doesn't count.
pub fn turn_pin(degrees: Int) {
  chosen = @pin.turned_from else @launch.origin

  // The chosen place may lie between two degrees, and the edge may be nearer at either.
  place = if degrees == direction_of(chosen) {
    chosen
  } else {
    place_on_map(F64(degrees), chosen.distance_to(loft))
  }

  put_pin(Pin { place, turned_from: chosen })
}

pub fn choose_weather(weather: Weather) { @saved.set(Choices { ..@choices, weather }) }

pub fn set_basketed(id: Int, is_basketed: Bool) {
  var resting = @choices.resting.filter(other => other != id)
  if not is_basketed { resting.push(id) }
  @saved.set(Choices { ..@choices, resting })
}

pub fn can_repeat(past: Launch) -> Bool {
  @is_choosing_place and not past.date.is_race_day() and past.entered() > 0
}

// The strays that flew that day weren't in its basket.
pub fn repeat(past: Launch) {
  basket = past.birds.filter(bird => bird.whereabouts == :home).map(bird => bird.id)
  resting = session.game.birds.map(bird => bird.id).filter(id => not basket.has(id))
  @last_put = Pin { place: past.origin }
  @saved.set(Choices { ..@choices, pin: past.origin, weather: past.weather, resting })
}

pub fn start_afresh() { @saved.set(Choices {}) }
