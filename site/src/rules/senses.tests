import ../helpers/birds { any_trust, plain_bird }
import ./geometry { whole }
import ./sky { Weather }

const steady = ByCue { sun: Wobble {}, landmarks: Wobble {}, compass: Wobble {} }

fn read_at(bird: Bird, weather: Weather, place: Point, declination: Int = 0) -> Reading {
  sense(bird, steady, Conditions { sky: Sky(weather, 1), declination }, place, 0)
}

test "a swung field turns the compass, and leaves the sun alone" {
  advice = read_at(plain_bird(1), :clear, Point(104.0, 120.0), declination: 40).advice
  expect advice == ByCue { sun: 0.0, landmarks: none, compass: 40.0 }
}

test "a compass errs to the side that the field has swung since the bird hatched" {
  (imprint, declination, bearing) =
    each((65, 65, 0.0), (65, 105, 40.0), (-25, -65, -40.0), (0, -218, 142.0))
  bird = Bird { ..plain_bird(1), imprint }
  expect read_at(bird, :clear, Point(104.0, 120.0), declination: declination).advice.compass
    == bearing
}

test "each cue is misread by its own wobble" {
  wobbles = ByCue {
    sun: Wobble { lean: 1.0 },
    landmarks: Wobble { lean: -2.0 },
    compass: Wobble { lean: 4.0, sway: 3.0, period: 40.0 },
  }

  // Pedlar's Oak is near enough to point straight home, and the sway peaks after ten minutes.
  scholar = Bird { ..plain_bird(1), known: [:pedlars_oak] }
  day = Conditions { sky: Sky(:clear, 1), declination: 0 }
  advice = sense(scholar, wobbles, day, Point(104.0, 100.0), 10).advice
  expect advice == ByCue { sun: 1.0, landmarks: -2.0, compass: 7.0 }
}

test "a keener sense is misread less, and leaves the other two as they were" (seed: u32) {
  for cue in Cue.all {
    for level in 1..5 {
      dull = draw_luck(seed, 1, keen_in(cue, level)).wobbles
      keen = draw_luck(seed, 1, keen_in(cue, level + 1)).wobbles
      expect keen.of(cue).sway < dull.of(cue).sway
      expect keen.of(cue).lean.abs() <= dull.of(cue).lean.abs()
      expect Cue.all.all(other => other == cue or keen.of(other) == dull.of(other))
    }
  }
}

fn keen_in(cue: Cue, level: Keenness) -> ByCue<Keenness> {
  match cue {
    :sun => ByCue { sun: level, landmarks: 3, compass: 3 }
    :landmarks => ByCue { sun: 3, landmarks: level, compass: 3 }
    :compass => ByCue { sun: 3, landmarks: 3, compass: level }
  }
}

test "the compass fails within 18 km of the middle of the moor, and nowhere else" (way: u16) {
  middle = Point(149.0, 36.0)
  expect read_at(plain_bird(1), :clear, middle.moved(F64(way), 17.99)).advice.compass is none
  expect read_at(plain_bird(1), :clear, middle.moved(F64(way), 18.01)).advice.compass is not none
}

test "over the moor on an overcast day, a young bird has nothing to go by" {
  advice = read_at(plain_bird(1), :overcast, Point(150.0, 36.0)).advice
  expect advice == ByCue { sun: none, landmarks: none, compass: none }
}

test "a landmark speaks only to a bird that knows it, and only within sight" {
  scholar = Bird { ..plain_bird(1), known: [:harrow_mill] }
  expect read_at(scholar, :overcast, Point(110.0, 128.0)).landmark == :harrow_mill
  expect read_at(scholar, :overcast, Point(110.0, 128.1)).landmark is none
  expect read_at(plain_bird(1), :overcast, Point(110.0, 113.0)).landmark is none
}

test "between two landmarks, a bird goes by the one nearer home" {
  scholar = Bird { ..plain_bird(1), known: [:harrow_mill, :pedlars_oak] }
  reading = read_at(scholar, :overcast, Point(104.0, 104.0), declination: 90)
  expect reading.landmark == :pedlars_oak and reading.advice.landmarks == 0.0
}

test "a far landmark points along its own road home, and not straight at the loft" {
  // North Keep's road passes (101.8, 48.9) after 30 km. From here the loft itself is on 186°.
  scholar = Bird { ..plain_bird(1), known: [:north_keep] }
  bearing = read_at(scholar, :overcast, Point(110.0, 19.0)).advice.landmarks else 0.0
  expect whole(bearing).floor_mod(360) == 195
}

test "a landmark gives the way on from itself, late in the day as at the start" {
  scholar = Bird { ..plain_bird(1), known: [:saltby_keep] }
  day = Conditions { sky: Sky(:overcast, 1), declination: 0 }
  advice = sense(scholar, steady, day, Point(54.0, 101.0), each(0, 150)).advice
  expect whole(advice.landmarks else panic("the landmarks were silent")) == 70
}

// The landmark's road is worked out here from its coordinates, and not by `beyond`.
test "a bird that misreads nothing is told the same at every minute of the day" (
  landmark: Landmark,
  way: u16,
  distance: u8,
) {
  place = landmark.place().moved(F64(way), F64(distance % 15))
  (east, south) = (104.0 - landmark.x, 72.0 - landmark.y)
  share = min(30.0 / east.hypot(south), 1.0)
  onward = place.bearing_to(Point(landmark.x + east * share, landmark.y + south * share))
  homeward = place.bearing_to(Point(104.0, 72.0))

  scholar = Bird { ..plain_bird(1), known: [landmark] }
  day = Conditions { sky: Sky(:clear, 1), declination: 40 }
  for minute in 0..180 {
    advice = sense(scholar, steady, day, place, minute).advice
    expect advice.landmarks is some(bearing) and turn_between(bearing, onward).abs() < 1e-6
    expect advice.sun == homeward
    expect advice.compass == if is_over_ironstone(place) { none } else { some(homeward + 40.0) }
  }
}

type Bearing = Int where -180 <= it <= 180

// This works in the bird's own frame, with none of the geometry that `steer` uses.
test "every cue that's speaking pulls on a bird as hard as it's trusted" (
  heading: Bearing,
  bearings: ByCue<Bearing?>,
  sun: u8,
  landmarks: u8,
) {
  trust = any_trust(sun, landmarks)
  var ahead = 0.0, right = 0.0
  for cue in Cue.all {
    angle = F64((bearings.of(cue) else continue) - heading).to_radians()
    ahead += angle.cos() * F64(trust.of(cue))
    right += angle.sin() * F64(trust.of(cue))
  }

  advice: Advice = ByCue {
    sun: bearings.sun.map(it => F64(it)),
    landmarks: bearings.landmarks.map(it => F64(it)),
    compass: bearings.compass.map(it => F64(it)),
  }

  turn = steer(F64(heading), trust, advice) - F64(heading)
  size = min(right.atan2(ahead).to_degrees().abs(), 80.0) * ahead.hypot(right) / 200.0
  expect turn.abs().is_near(size, 1e-6)

  // A pull from dead astern may turn it either way.
  expect right.abs() < 1e-6 or (turn > 0.0) == (right > 0.0)
}

test "a cue that's hardly trusted hardly turns a bird, even when it speaks alone" {
  east: Advice = ByCue { sun: none, landmarks: 90.0, compass: none }
  expect steer(0.0, ByCue { sun: 48, landmarks: 4, compass: 48 }, east).is_near(1.6, 1e-9)
}

test "a bird turns toward the cue that it trusts more, and holds its course with none" {
  torn: Advice = ByCue { sun: 90.0, landmarks: none, compass: -90.0 }
  expect whole(steer(0.0, ByCue { sun: 70, landmarks: 10, compass: 20 }, torn)) == 20
  expect whole(steer(0.0, ByCue { sun: 20, landmarks: 10, compass: 70 }, torn)) == -20

  silence: Advice = ByCue { sun: none, landmarks: none, compass: none }
  expect whole(steer(123.0, plain_bird(1).trust, silence)) == 123
}

test "a bird that's flying straight away from home turns round at once" {
  behind: Advice = ByCue { sun: none, landmarks: none, compass: 180.0 }
  expect whole(steer(0.0, ByCue { sun: 15, landmarks: 15, compass: 70 }, behind).abs()) == 28
}

test "the leading cue is the most trusted one that's speaking" {
  trust: Trust = ByCue { sun: 20, landmarks: 50, compass: 30 }
  expect leading_cue(trust, ByCue { sun: 1.0, landmarks: none, compass: 2.0 }) == :compass
  expect leading_cue(trust, ByCue { sun: none, landmarks: none, compass: none }) is none
}
