// A day's flight of several birds, and the roll call that accounts for every one of them.
import json { Json }
import ./bird { Bird, Whereabouts }
import ./calendar { Date }
import ./geometry { Point }
import ./journey { Journey, fly }
import ./races { Medal, race_of }
import ./senses { Conditions }
import ./sky { Sky, Weather }

// All that decides a flight. This is what's saved, and the flight is flown again from it.
//
// `birds` are as they were that morning. Those that were at home go by basket to `origin`, and the
// strays of earlier flights carry on from wherever they spent the night.
pub data Launch {
  date: Date,
  origin: Point,
  weather: Weather,
  declination: Int,
  seed: Int,
  birds: List<Bird>,
  // A flight that was saved before birds looked for a roof at dusk has to end as it did then.
  has_roof_rule: Bool = false,
}

pub Launch is Json

pub fn Launch.conditions(self) -> Conditions {
  claim result.sky.weather == @weather and result.declination == @declination

  Conditions { sky: Sky(@weather, @seed), declination: @declination }
}

// How many birds went in the basket.
pub fn Launch.entered(self) -> Size { @birds.count(bird => bird.whereabouts == :home) }

fn Launch.start_of(self, bird: Bird) -> Point {
  if bird.whereabouts == :home { @origin } else { bird.whereabouts.place() }
}

pub data Flight { launch: Launch, journeys: List<Journey> }

pub fn Launch.fly(self) -> Flight {
  claim result.journeys.size == @birds.size
  claim every i, journey in result.journeys { identical(journey.bird, @birds[i]) }

  // So all that's proved of one journey holds for each bird, stray or not, under the one sky.
  claim every i, bird in @birds {
    start = match bird.whereabouts {
      :home => @origin
      :flying(place) => place
      :boarding(host) => host.place()
    }

    conditions = Conditions { sky: Sky(@weather, @seed), declination: @declination }
    flown = fly(bird, start, conditions, @seed)
    identical(result.journeys[i], if @has_roof_rule { flown.look_for_roof() } else { flown })
  }

  // The weather that was chosen is the weather that the birds get.
  claim every journey in result.journeys {
    every step in journey.steps {
      (if @weather == :overcast { step.reading.advice.sun is none })
        and (if @weather == :clear { step.reading.advice.sun is not none })
    }
  }

  conditions = @conditions()
  journeys = @birds.map(bird => {
    journey = fly(bird, @start_of(bird), conditions, @seed)
    if @has_roof_rule { journey.look_for_roof() } else { journey }
  })

  Flight { launch: self, journeys }
}

// Until dusk, each bird flies and comes down just as it would have without looking for a roof.
pub proof fn same_until_dusk(launch: Launch, minute: Size) {
  require minute < 180

  spec ruled = Launch { ..launch, has_roof_rule: true }.fly().journeys
  spec unruled = Launch { ..launch, has_roof_rule: false }.fly().journeys
  claim ruled.size == unruled.size
  claim every i, journey in ruled {
    identical(journey.steps, unruled[i].steps)
      and identical(journey.whereabouts_at(minute), unruled[i].whereabouts_at(minute))
  }
}

// The flight lasts until the last bird is down, or until dusk.
pub fn Flight.minutes(self) -> Size {
  // So the last roll call that's shown has every bird's outcome.
  claim every journey in @journeys { journey.steps.size <= result }
  claim result == 0 or (any journey in @journeys { journey.steps.size == result })

  @journeys.map(journey => journey.minutes()).max() else 0
}

pub fn Flight.journey_of(self, id: Int) -> read Journey? {
  @journeys.first_where(journey => journey.bird.id == id)
}

pub fn Flight.medal_for(self, journey: Journey) -> Medal? {
  claim (result is not none)
    == (@launch.date.day == 5 and journey.bird.whereabouts == :home and journey.outcome == :home)
  claim if result is not none { result == race_of(@launch.date.season).medal_for(journey) }

  if @launch.date.is_race_day() { race_of(@launch.date.season).medal_for(journey) } else { none }
}

// A line of the roll call. `minutes` is how long the bird has been in the air.
pub data Entry { key id: Int, minutes: Int, whereabouts: Whereabouts }

pub data RollCall { home: List<Entry>, flying: List<Entry>, boarding: List<Entry> }

pub spec fn times_listed(roll: RollCall, id: Int) -> Int {
  roll.home.count(entry => entry.id == id)
    + roll.flying.count(entry => entry.id == id)
    + roll.boarding.count(entry => entry.id == id)
}

// Where each bird is at a minute of the flight. Those that are home are in the order they came in.
pub fn Flight.roll_call(self, minute: Size) -> RollCall {
  claim every id: Int {
    times_listed(result, id) == @journeys.count(journey => journey.bird.id == id)
  }

  claim every entry in result.home + result.flying + result.boarding {
    any journey in @journeys {
      journey.bird.id == entry.id and identical(entry.whereabouts, journey.whereabouts_at(minute))
    }
  }

  claim every entry in result.home { entry.whereabouts is :home }
  claim every entry in result.flying { entry.whereabouts is :flying(_) }
  claim every entry in result.boarding { entry.whereabouts is :boarding(_) }

  var home = List<Entry>(), flying = List<Entry>(), boarding = List<Entry>()
  for journey in @journeys {
    whereabouts = journey.whereabouts_at(minute)
    entry = Entry { id: journey.bird.id, minutes: min(minute, journey.minutes()), whereabouts }
    match whereabouts {
      :home => home.push(entry)
      :flying(_) => flying.push(entry)
      :boarding(_) => boarding.push(entry)
    }
  }

  home.sort_by(entry => entry.minutes)
  RollCall { home, flying, boarding }
}
