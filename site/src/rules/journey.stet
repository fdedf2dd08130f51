// One bird's day in the air, minute by minute, and what it learns from it.
import ./bird { Bird, Whereabouts }
import ./county { Host, Landmark, loft }
import ./geometry { Point, turn_between, whole }
import ./senses { Conditions, Reading, draw_luck, is_faithful, sense, sight_range, steer }
import ./trust { ByCue, Cue, Degrees, Errors, learn }

// A pigeon flies a kilometer a minute, and has three hours until dusk.
pub const speed = 1.0
pub const dusk = 180

const homing_range = 4.0

// After two hours, a bird will drop in at any loft that it happens to pass, including its own.
const tired_after = 120
const tired_range = 8.0

// A bird has flown past a landmark if it came this close.
pub const passing_range = 8.0

// Where a bird was at the start of a minute, what it sensed there, and which way it then flew.
pub data Step { place: Point, reading: Reading, heading: F64 }

// `bird` is as it was when it set off. There's a step for each minute that it was in the air.
// `saw_roof_from` is where it was at dusk, if it then came down at a loft that was in sight.
pub data Journey {
  bird: Bird,
  steps: List<Step>,
  outcome: Whereabouts,
  saw_roof_from: Point? = none,
}

pub fn fly(bird: Bird, start: Point, conditions: Conditions, seed: Int) -> Journey {
  claim identical(result.bird, bird)

  // At every step, the bird senses just the cues that are available there.
  claim every minute, step in result.steps {
    is_faithful(step.reading, bird, conditions.sky, step.place, minute)
  }

  claim every minute, step in result.steps {
    wobbles = draw_luck(seed, bird.id, bird.keenness).wobbles
    identical(step.reading, sense(bird, wobbles, conditions, step.place, minute))
  }

  claim if conditions.sky.weather == :overcast {
    every step in result.steps { step.reading.advice.sun is none }
  }

  // It takes off from `start` facing a way that's left to chance, and not toward home.
  claim if result.steps.first() is some(first) {
    facing = draw_luck(seed, bird.id, bird.keenness).facing
    identical(first.place, start)
      and identical(first.heading, steer(facing, bird.trust, first.reading.advice))
  }

  // Nothing but those cues turns it, and it goes where it's heading.
  claim every minute in 1..result.steps.size {
    follows(result.steps[minute], result.steps[minute - 1], bird)
  }

  // It comes down at the first loft that will do, and is otherwise still flying at dusk.
  claim every minute, step in result.steps { not should_land(step.place, minute) }
  claim if result.steps.last() is some(last) {
    is_true_outcome(result.outcome, last.place.moved(last.heading, speed), result.steps.size)
  } else {
    is_true_outcome(result.outcome, start, 0)
  }

  luck = draw_luck(seed, bird.id, bird.keenness)
  var heading = luck.facing, place = start, steps = List<Step>()
  for minute in 0..dusk {
    invariant if minute > 0 {
      identical(heading, steps[minute - 1].heading)
        and identical(place, steps[minute - 1].place.moved(heading, speed))
    } else {
      identical(heading, luck.facing) and identical(place, start)
    }

    if landing(place, minute) is some(outcome) { return Journey { bird, steps, outcome } }

    reading = sense(bird, luck.wobbles, conditions, place, minute)
    heading = steer(heading, bird.trust, reading.advice)
    steps.push(Step { place, reading, heading })
    place = place.moved(heading, speed)
  }

  Journey { bird, steps, outcome: landing(place, dusk) else :flying(place) }
}

spec fn follows(step: Step, previous: Step, bird: Bird) -> Bool {
  identical(step.place, previous.place.moved(previous.heading, speed))
    and identical(step.heading, steer(previous.heading, bird.trust, step.reading.advice))
}

spec fn is_home(place: Point, minute: Int) -> Bool {
  place.distance_to(loft) <= 4.0 or (minute >= 120 and place.distance_to(loft) <= 8.0)
}

spec fn can_board(host: Host, place: Point, minute: Int) -> Bool {
  minute >= 120 and place.distance_to(host.place()) <= 8.0
}

spec fn should_land(place: Point, minute: Int) -> Bool {
  is_home(place, minute) or (any host: Host { can_board(host, place, minute) })
}

// What may be said of a bird whose day ended at this place and minute.
spec fn is_true_outcome(outcome: Whereabouts, end: Point, minute: Int) -> Bool {
  minute <= 180 and match outcome {
    :home => is_home(end, minute)
    :boarding(host) => can_board(host, end, minute) and not is_home(end, minute)
    :flying(place) => minute == 180 and identical(place, end) and not should_land(end, minute)
  }
}

fn landing(place: Point, minute: Int) -> Whereabouts? {
  if place.distance_to(loft) <= homing_range { return :home }
  if minute < tired_after { return none }
  if place.distance_to(loft) <= tired_range { return :home }
  :boarding(try Host.all.first_where(host => place.distance_to(host.place()) <= tired_range))
}

// At dusk, a bird that's still in the air comes down at a loft that's in sight, if there is one.
pub fn Journey.look_for_roof(take self) -> Journey {
  // It flew just as it did, and one that had already come down stays there.
  claim identical(result.bird, @bird) and identical(result.steps, @steps)
  claim if @outcome is :flying(end) {
    match result.outcome {
      :home => end.distance_to(loft) <= 15.0
      :boarding(host) =>
        end.distance_to(host.place()) <= 15.0 and not (end.distance_to(loft) <= 15.0)
      :flying(place) => identical(place, end) and not is_near_a_loft(end)
    }
  } else {
    identical(result, self)
  }

  :flying(place) = @outcome else return self
  roof = roof_in_sight(place) else return self
  Journey { ..self, outcome: roof, saw_roof_from: place }
}

pub spec fn is_near_a_loft(place: Point) -> Bool {
  place.distance_to(loft) <= 15.0 or (any host: Host { place.distance_to(host.place()) <= 15.0 })
}

fn roof_in_sight(place: Point) -> Whereabouts? {
  if place.distance_to(loft) <= sight_range { return :home }
  :boarding(try Host.all.first_where(host => place.distance_to(host.place()) <= sight_range))
}

pub fn Journey.minutes(self) -> Size { @steps.size }

pub fn Journey.whereabouts_at(self, minute: Size) -> Whereabouts {
  // The roll call's claims rest on this. A bird is in the air until its last step is done.
  claim identical(
    result,
    if @steps.get(minute) is some(step) { :flying(step.place) } else { @outcome },
  )

  if minute < @steps.size { :flying(@steps[minute].place) } else { @outcome }
}

// The step that the bird is taking at a time in minutes, unless it has landed or night has come.
pub fn Journey.step_at(self, time: F64) -> Step? { @steps.get(whole(time.floor())) }

pub fn Journey.place_at(self, time: F64) -> Point {
  step = @step_at(time) else return @outcome.place()

  // A bird doesn't make for a roof that it sees until its last minute is over.
  end = @saw_roof_from else @outcome.place()
  step.place.toward(@step_at(time + 1.0)?.place else end, time - time.floor())
}

// Where each step that it has begun by this time started, any way that it then went to a roof, and
// where it is now.
pub fn Journey.track(self, time: F64) -> List<Point> {
  var places = @steps[..min(whole(time.ceil()), @steps.size)].map(step => step.place)
  if @step_at(time) is none { places += @way_to_roof() }
  places.push(@place_at(time))
  places
}

// These places are no further apart than steps are, since a click finds a trace by its places.
fn Journey.way_to_roof(self) -> List<Point> {
  start = @saw_roof_from else return []
  count = whole(sight_range / speed)
  List.filled_by(count, i => start.toward(@outcome.place(), F64(i) / F64(count)))
}

// How far to the right of home a cue pointed, in degrees, if it was speaking.
pub fn Step.error(self, cue: Cue) -> F64? {
  turn_between(@place.bearing_to(loft), try @reading.advice.of(cue))
}

fn Journey.mean_error(self, cue: Cue) -> Degrees? {
  errors = @steps.filter_map(step => step.error(cue))
  if errors.is_empty() { return none }
  Degrees(whole(errors.sum(error => error.abs()) / F64(errors.size)))
}

pub fn Journey.errors(self) -> Errors {
  // A cue is judged if it spoke at all, and not otherwise. So the sun isn't, on an overcast day.
  claim every cue: Cue {
    (result.of(cue) is none) == (every step in @steps { step.reading.advice.of(cue) is none })
  }

  ByCue {
    sun: @mean_error(:sun),
    landmarks: @mean_error(:landmarks),
    compass: @mean_error(:compass),
  }
}

// A landmark is of use only to a bird that found out how to get home from it.
pub fn Journey.new_landmarks(self) -> List<Landmark> {
  if @outcome != :home { return [] }
  Landmark.all.filter(landmark => {
    not @bird.known.has(landmark)
      and @steps.any(step => step.place.distance_to(landmark.place()) <= passing_range)
  })
}

// The bird as it is at the end of the day.
pub fn Journey.bird_after(self) -> Bird {
  // It learns a landmark only by flying past it, and it never forgets one.
  claim every landmark: Landmark {
    flew_past = @steps.any(step => step.place.distance_to(landmark.place()) <= 8.0)
    result.known.has(landmark) == (@bird.known.has(landmark) or (flew_past and @outcome == :home))
  }

  claim result.trust == learn(@bird.trust, @errors())

  // It's where its journey ended, and nothing else about it has changed.
  claim identical(result, Bird {
    ..@bird,
    trust: result.trust,
    known: result.known,
    whereabouts: @outcome,
  })

  Bird {
    ..@bird,
    trust: learn(@bird.trust, @errors()),
    known: @bird.known + @new_landmarks(),
    whereabouts: @outcome,
  }
}
