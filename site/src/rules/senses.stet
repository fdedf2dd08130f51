// What each cue tells a bird at one place, and how the bird steers by what it's told.
import math { tau }
import random { Rng }
import ./bird { Bird, Keenness }
import ./county { Landmark, is_over_ironstone, loft }
import ./geometry { Point, turn_between }
import ./sky { Sky }
import ./trust { ByCue, Cue, Trust }

// A bird can make out a landmark from this far away.
pub const sight_range = 15.0

// From a landmark, a bird heads for a point this far along the line from there to the loft.
const aim_ahead = 30.0

pub data Conditions { sky: Sky, declination: Int }

// The bearing that each cue gives for home, or none where the cue isn't available.
pub type Advice = ByCue<F64?>

pub data Reading { advice: Advice, landmark: Landmark? }

// A bird's misreading of one cue on one day. It leans to one side, and sways slowly about that.
pub data Wobble { lean: F64 = 0.0, sway: F64 = 0.0, phase: F64 = 0.0, period: F64 = 1.0 }

fn Wobble.degrees(self, minute: Int) -> F64 {
  @lean + @sway * (@phase + tau * F64(minute) / @period).sin()
}

// The compass is the sharpest of the senses, which is what makes it so tempting.
const spreads = ByCue {
  sun: [62.0, 48.0, 36.0, 25.0, 15.0],
  landmarks: [48.0, 36.0, 26.0, 17.0, 9.0],
  compass: [36.0, 26.0, 17.0, 10.0, 5.0],
}

fn draw_wobble(cue: Cue, keenness: Keenness, edit rng: Rng) -> Wobble {
  spread = spreads.of(cue)[keenness - 1]
  Wobble {
    lean: spread * (rng.float() * 2.0 - 1.0),
    sway: spread * 0.8,
    phase: rng.float() * tau,
    period: 35.0 + rng.float() * 40.0,
  }
}

// All that chance decides about a bird's day. `facing` is the way it faces as it takes off.
pub data Luck { wobbles: ByCue<Wobble>, facing: F64 }

// This isn't told where the bird is, so its luck can't hint at where home is. Each bird has its own
// random numbers, so its flight doesn't depend on who else is flying.
pub fn draw_luck(seed: Int, id: Int, keenness: ByCue<Keenness>) -> Luck {
  var rng = random.stream(seed, id)
  wobbles = ByCue {
    sun: draw_wobble(:sun, keenness.sun, edit rng),
    landmarks: draw_wobble(:landmarks, keenness.landmarks, edit rng),
    compass: draw_wobble(:compass, keenness.compass, edit rng),
  }

  Luck { wobbles, facing: rng.float() * 360.0 }
}

// A reading has just the cues that are available to this bird, at this place and time.
pub spec fn is_faithful(reading: Reading, bird: Bird, sky: Sky, place: Point, minute: Int) -> Bool {
  sees_landmark = bird.known.any(known => place.distance_to(known.place()) <= 15.0)
  is_recognized = if reading.landmark is some(landmark) {
    bird.known.has(landmark) and place.distance_to(landmark.place()) <= 15.0
  } else {
    not sees_landmark
  }

  is_recognized
    and (reading.advice.landmarks is none) == (reading.landmark is none)
    and (reading.advice.sun is none) == (not sky.shows_sun(place, minute))
    and (reading.advice.compass is none) == is_over_ironstone(place)
}

pub fn sense(
  bird: Bird,
  wobbles: ByCue<Wobble>,
  conditions: Conditions,
  place: Point,
  minute: Int,
) -> Reading {
  claim is_faithful(result, bird, conditions.sky, place, minute)

  homeward = place.bearing_to(loft)
  var advice: Advice = ByCue { sun: none, landmarks: none, compass: none }
  if conditions.sky.shows_sun(place, minute) { advice.sun = homeward + wobbles.sun.degrees(minute) }

  landmark = recognize(bird.known, place)
  if landmark is some(seen) {
    advice.landmarks = place.bearing_to(beyond(seen)) + wobbles.landmarks.degrees(minute)
  }

  if not is_over_ironstone(place) {
    swing = F64(bird.compass_error(conditions.declination))
    advice.compass = homeward + swing + wobbles.compass.degrees(minute)
  }

  Reading { advice, landmark }
}

// The pole's wandering turns the compass alone, and only by its swing since the bird hatched. So in
// the field that it hatched in, a bird reads every cue as a founder did before the pole moved.
pub proof fn pole_turns_only_the_compass(
  bird: Bird,
  wobbles: ByCue<Wobble>,
  day: Conditions,
  place: Point,
  minute: Int,
) {
  spec today = sense(bird, wobbles, day, place, minute).advice
  spec still = sense(
    Bird { ..bird, imprint: 0 },
    wobbles,
    Conditions { ..day, declination: 0 },
    place,
    minute,
  ).advice
  claim identical(today.sun, still.sun) and identical(today.landmarks, still.landmarks)
  claim if bird.imprint == day.declination { identical(today.compass, still.compass) }
}

// Of the known landmarks in sight, a bird goes by the one that's nearest home.
fn recognize(known: [Landmark], place: Point) -> Landmark? {
  in_sight = known.filter(landmark => place.distance_to(landmark.place()) <= sight_range)
  in_sight.min_by(landmark => landmark.place().distance_to(loft))
}

fn beyond(landmark: Landmark) -> Point {
  place = landmark.place()
  place.toward(loft, min(aim_ahead / place.distance_to(loft), 1.0))
}

// The share of the way that a bird turns in a minute, for each point of trust that's pulling it. So
// a bird that has only a cue that it doubts flies nearly straight on.
const turn_per_trust = 0.005

// A cue that says to turn further than this is heeded no faster.
const sharpest_turn = 80.0

// The bird's next heading. This isn't told where the bird is or where home is, so the advice is all
// that it has to go by.
pub fn steer(heading: F64, trust: Trust, advice: Advice) -> F64 {
  origin = Point(0.0, 0.0)
  var blend = origin
  if advice.sun is some(bearing) { blend = blend.moved(bearing, F64(trust.sun)) }
  if advice.landmarks is some(bearing) { blend = blend.moved(bearing, F64(trust.landmarks)) }
  if advice.compass is some(bearing) { blend = blend.moved(bearing, F64(trust.compass)) }
  turn = turn_between(heading, origin.bearing_to(blend)).clamp(-sharpest_turn, sharpest_turn)
  heading + turn * origin.distance_to(blend) * turn_per_trust
}

// However much a bird trusts a cue, that makes no difference where the cue is silent.
pub proof fn silent_cues_do_not_steer(heading: F64, trust: Trust, other: Trust, advice: Advice) {
  require every cue: Cue { advice.of(cue) is none or trust.of(cue) == other.of(cue) }
  claim identical(steer(heading, trust, advice), steer(heading, other, advice))
}

// The most trusted of the cues that are speaking.
pub fn leading_cue(trust: Trust, advice: Advice) -> Cue? {
  Cue.all.filter(cue => advice.of(cue) is not none).max_by(cue => trust.of(cue))
}
