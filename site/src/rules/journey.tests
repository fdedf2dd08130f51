import ../helpers/birds { plain_bird }
import ./senses { Advice }
import ./sky { Sky, Weather }

const saltby = Point(40.0, 122.0)

fn day(weather: Weather, declination: Int = 0) -> Conditions {
  Conditions { sky: Sky(weather, 1), declination }
}

// A bird that lives by its compass.
fn needle() -> Bird {
  Bird {
    ..plain_bird(1),
    keenness: ByCue { sun: 3, landmarks: 3, compass: 5 },
    trust: ByCue { sun: 15, landmarks: 15, compass: 70 },
  }
}

test "while the pole is still, a compass bird flies straight home under cloud" (seed: u32) {
  journey = fly(needle(), saltby, day(:overcast), seed)

  // Saltby is 81 km out, and the bird may set off the wrong way.
  expect journey.outcome == :home and 77 <= journey.minutes() <= 100
  expect journey.bird_after().trust.compass > 70
}

test "once the field has swung, the same bird is lost, and doubts its compass" (seed: u32) {
  journey = fly(needle(), saltby, day(:overcast, declination: 105), seed)
  expect journey.outcome != :home
  expect 95 <= (journey.errors().compass else 0) <= 115
  expect journey.bird_after().trust == ByCue { sun: 22, landmarks: 22, compass: 56 }
  expect journey.bird_after().known.is_empty()
}

test "a chick that hatched in the swung field flies as the founders once did" (seed: u32) {
  chick = fly(Bird { ..needle(), imprint: 105 }, saltby, day(:overcast, declination: 105), seed)
  expect chick.outcome == :home and chick.steps == fly(needle(), saltby, day(:overcast), seed).steps
}

test "a bird that has learned the road gets home in spite of its compass" (seed: u32) {
  pilot = Bird {
    ..needle(),
    keenness: ByCue { sun: 3, landmarks: 4, compass: 5 },
    trust: ByCue { sun: 26, landmarks: 70, compass: 4 },
    known: [:saltby_keep, :long_viaduct, :white_mill, :st_columba],
  }

  expect fly(pilot, Point(56.0, 109.0), day(:overcast, declination: 105), seed).outcome == :home
}

// The moor is 18 km from its middle to its edge, so under cloud no cue speaks for ten minutes.
fn headings_over_the_moor(whereabouts: Whereabouts, start: Point, seed: Int) -> List<F64> {
  journey = fly(Bird { ..needle(), whereabouts }, start, day(:overcast), seed)
  journey.steps[..10].map(step => step.heading)
}

test "with no cue, a bird holds a course that has nothing to do with where it is" (seed: u32) {
  (here, there) = (Point(144.0, 32.0), Point(153.0, 41.0))
  headings = headings_over_the_moor(:home, here, seed)
  expect headings.all(heading => heading == headings[0])
  expect headings_over_the_moor(:home, there, seed) == headings
  expect headings_over_the_moor(:flying(there), there, seed) == headings
}

test "with no cue, a bird is as likely to set off one way as another" {
  headings = List.filled_by(400, seed => headings_over_the_moor(:home, Point(149.0, 36.0), seed)[0])
  quarter = each(0.0, 90.0, 180.0, 270.0)
  expect 75 <= headings.count(heading => quarter <= heading < quarter + 90.0) <= 125
}

test "a bird learns the landmarks on its way, and no others" {
  journey = fly(needle(), saltby, day(:overcast), 1)
  expect journey.bird_after().known == [:white_mill, :long_viaduct, :saltby_keep]

  // It didn't know them yet as it passed them.
  expect journey.errors().landmarks is none
}

test "a landmark that's passed again isn't learned again" {
  taught = Bird { ..needle(), known: [:long_viaduct] }
  journey = fly(taught, saltby, day(:overcast), 1)
  expect journey.new_landmarks() == [:white_mill, :saltby_keep]
  expect journey.bird_after().known == [:long_viaduct, :white_mill, :saltby_keep]
}

test "a cue's error is averaged over the minutes when it spoke, whichever side it erred on" {
  south = Point(104.0, 100.0)
  steps = [some(30.0), none, some(350.0)].map(sun => {
    advice = ByCue { sun, landmarks: none, compass: some(-90.0) }
    Step { place: south, reading: Reading { advice, landmark: none }, heading: 0.0 }
  })

  journey = Journey { bird: needle(), steps, outcome: :flying(south) }
  expect journey.errors() == ByCue { sun: 20, landmarks: none, compass: 90 }
}

test "each cue's error is its own" {
  south = Point(104.0, 100.0)
  advice: Advice = ByCue { sun: 10.0, landmarks: -24.0, compass: 50.0 }
  step = Step { place: south, reading: Reading { advice, landmark: :pedlars_oak }, heading: 77.0 }
  journey = Journey { bird: needle(), steps: [step], outcome: :home }
  expect journey.errors() == ByCue { sun: 10, landmarks: 24, compass: 50 }
}

test "only a tired bird drops in at another loft" {
  expect landing(Host.marsh.place(), 119) is none
  expect landing(Host.marsh.place(), 120) == :boarding(:marsh)
  expect landing(Point(107.0, 72.0), 0) == :home
  expect landing(Point(111.0, 72.0), 119) is none and landing(Point(111.0, 72.0), 120) == :home
  expect landing(saltby, 180) is none
}

// Needle after a whole day in the air, as if it had ended at this place.
fn out_at_dusk(place: Point, weather: Weather = :clear) -> Journey {
  Journey { ..fly(needle(), Point(104.0, 400.0), day(weather), 1), outcome: :flying(place) }
}

test "at dusk a bird comes down at a loft that's just 15 km away or nearer, in any weather" {
  weather = each(Weather.clear, :broken, :overcast)
  for roof in [Whereabouts.home] + Host.all.map(host => Whereabouts.boarding(host)) {
    (x, y) = (roof.place().x, roof.place().y)
    for near in [Point(x, y + 8.5), Point(x + 15.0, y), Point(x - 9.0, y - 12.0)] {
      journey = out_at_dusk(near, weather: weather).look_for_roof()
      expect journey.outcome == roof and journey.minutes() == 180
    }

    for far in [Point(x + 15.000001, y), Point(x - 11.0, y - 11.0)] {
      journey = out_at_dusk(far, weather: weather)
      expect journey.look_for_roof() == journey
    }
  }
}

test "a bird that has come down doesn't look for another roof" {
  outcome = each(Whereabouts.home, :boarding(:marsh))
  journey = Journey { ..out_at_dusk(saltby), outcome }
  expect journey.look_for_roof() == journey
}

test "a bird that finds a roof learns nothing from the way to it" {
  // St Columba's is right on the line from here to the loft.
  journey = out_at_dusk(Point(115.0, 62.4))
  expect journey.look_for_roof().bird_after() == Bird { ..journey.bird_after(), whereabouts: :home }
}

test "a track grows smoothly, and stops where the bird lands" {
  journey = fly(needle(), saltby, day(:clear), 1)
  expect journey.track(0.0) == [saltby]
  expect journey.track(2.5).size == 4
  expect journey.place_at(2.5).distance_to(journey.steps[3].place).is_near(0.5, 1e-9)
  expect journey.track(500.0).last() == loft
}

test "a track is the same until dusk, and then runs on from there to the roof" {
  (place, roof) = each((Point(104.0, 86.0), loft), (Point(185.0, 118.0), Host.bassi.place()))
  before = out_at_dusk(place)
  after = before.look_for_roof()
  for time in [0.0, 90.5, 179.0, 179.5, 179.999] { expect after.track(time) == before.track(time) }

  track = after.track(180.0)
  expect track[..181] == before.track(180.0) and track.last() == roof
  for i in 181..track.size {
    expect track[i].x == roof.x and 0.0 < track[i - 1].y - track[i].y < 1.001
  }
}
