// The choices for the next flight, before the birds are let go. They're saved beside the game.
import json { Json }
import storage
import ../rules/calendar { Date }
import ../rules/county { distance_to_edge, loft }
import ../rules/flight { Launch }
import ../rules/game { Plan }
import ../rules/geometry { Point, whole }
import ../rules/races { race_of }
import ../rules/saves { is_believable }
import ../rules/sky { Weather }
import ./session

// Birds are in the basket unless they're taken out, so `resting` has the ids of those that stay.
// `pin` is none until the player has moved it.
data Choices {
  date: Date = Date {},
  pin: Point? = none,
  weather: Weather = :clear,
  resting: List<Int> = [],
}

Choices is Json

// A bird that sat out a toss shouldn't miss the race by an oversight, and each season has a new
// course to train for. So only the weather lasts beyond a season's tosses, or beyond its race.
fn Choices.carried_to(self, date: Date) -> Choices {
  is_current = @date.season == date.season and @date.is_race_day() == date.is_race_day()
  if is_current { self } else { Choices { date, weather: @weather } }
}

fn read_choices(text: Str) -> Choices? {
  found = try json.try_decode<Choices>(text)
  if found.pin is some(pin) and not is_believable(pin) { none } else { found }
}

live saved = storage.slot("plan", Choices {}, from_text: read_choices)
live choices = @saved.value.carried_to(session.game.date)

pub live race = race_of(session.game.date.season)

pub live is_choosing_place = session.game.stage == :planning and not session.game.date.is_race_day()

pub live plan = Plan {
  origin: @choices.pin else loft.toward(@race.place(), 0.6),
  weather: @choices.weather,
  basket: session.game.birds
    .filter(bird => bird.whereabouts == :home and not @choices.resting.has(bird.id))
    .map(bird => bird.id),
}

// The flight as it would be flown, after the club and the van have had their say.
pub live launch = session.game.launch(@plan)

pub fn can_repeat(past: Launch) -> Bool {
  @is_choosing_place and not past.date.is_race_day() and past.entered() > 0
}

// The pin is `Choices.pin`. A turn of Direction may stop it short at the map's edge, so this tab
// remembers the place that was chosen before the turn. That isn't saved.
data Turn { chosen: Point, stopped_at: Point }

var last_turn: Turn? = none

// A turn is over once another tab or a new day has moved the pin.
live turn = if @last_turn?.stopped_at == @choices.pin { @last_turn } else { none }

// A click may turn out to be half of a double click, which leaves the pin and its turn alone.
var before_click: (Point?, Turn?) = (none, none)

// Saves choices that move the pin. If there's no turn, that chooses a new distance.
fn save_pin(choices: Choices, turn: Turn?) {
  @last_turn = turn
  @saved.set(choices)
}

// The pin stops at the edge of the map, as it does for a click.
fn place_on_map(bearing: F64, distance: F64) -> Point {
  loft.moved(bearing, min(distance, distance_to_edge(bearing)))
}

pub fn direction_of(place: Point) -> Int { whole(loft.bearing_to(place)).floor_mod(360) }

// The next four actions choose a distance.

pub fn choose_place(place: Point) { save_pin(Choices { ..@choices, pin: place }, none) }

pub fn choose_distance(distance: F64) {
  choose_place(place_on_map(loft.bearing_to(@launch.origin), distance))
}

pub fn choose_by_click(place: Point) {
  @before_click = (@choices.pin, @turn)
  choose_place(place)
}

// The strays that flew that day weren't in its basket.
pub fn repeat(past: Launch) {
  basket = past.birds.filter(bird => bird.whereabouts == :home).map(bird => bird.id)
  resting = session.game.birds.map(bird => bird.id).filter(id => not basket.has(id))
  save_pin(Choices { ..@choices, pin: past.origin, weather: past.weather, resting }, none)
}

// The next four keep the distance that was chosen.

pub fn turn_pin(degrees: Int) {
  // Each turn starts from the chosen place, so an edge that stopped the last doesn't count.
  chosen = @turn?.chosen else @launch.origin

  // The chosen place may lie between two degrees, and the edge may be nearer at either.
  place = if degrees == direction_of(chosen) {
    chosen
  } else {
    place_on_map(F64(degrees), chosen.distance_to(loft))
  }

  save_pin(Choices { ..@choices, pin: place }, Turn { chosen, stopped_at: place })
}

pub fn take_back_click() {
  save_pin(Choices { ..@choices, pin: @before_click.0 }, @before_click.1)
}

pub fn choose_weather(weather: Weather) { @saved.set(Choices { ..@choices, weather }) }

pub fn set_basketed(id: Int, is_basketed: Bool) {
  var resting = @choices.resting.filter(other => other != id)
  if not is_basketed { resting.push(id) }
  @saved.set(Choices { ..@choices, resting })
}

pub fn start_afresh() { @saved.set(Choices {}) }
