import ./bird { plain_bird }
import ./geometry { whole }
import ./sky { Weather }

const steady = ByCue { sun: Wobble {}, landmarks: Wobble {}, compass: Wobble {} }

fn read_at(bird: Bird, weather: Weather, place: Point, declination: Int = 0) -> Reading {
  sense(bird, steady, Conditions { sky: Sky(weather, 1), declination }, place, 0)
}

test "a swung field turns the compass, and leaves the sun alone" {
  advice = read_at(plain_bird(1), :clear, Point(104.0, 120.0), declination: 40).advice
  expect advice == ByCue { sun: 0.0, landmarks: none, compass: 40.0 }
}

test "over the moor on an overcast day, a young bird has nothing to go by" {
  advice = read_at(plain_bird(1), :overcast, Point(150.0, 36.0)).advice
  expect advice == ByCue { sun: none, landmarks: none, compass: none }
}

test "a landmark speaks only to a bird that knows it, and only within sight" {
  scholar = Bird { ..plain_bird(1), known: [:harrow_mill] }
  expect read_at(scholar, :overcast, Point(110.0, 128.0)).landmark == :harrow_mill
  expect read_at(scholar, :overcast, Point(110.0, 128.1)).landmark is none
  expect read_at(plain_bird(1), :overcast, Point(110.0, 113.0)).landmark is none
}

test "between two landmarks, a bird goes by the one nearer home" {
  scholar = Bird { ..plain_bird(1), known: [:harrow_mill, :pedlars_oak] }
  reading = read_at(scholar, :overcast, Point(104.0, 104.0), declination: 90)
  expect reading.landmark == :pedlars_oak and reading.advice.landmarks == 0.0
}

test "a bird turns toward the cue that it trusts more, and holds its course with none" {
  torn: Advice = ByCue { sun: 90.0, landmarks: none, compass: -90.0 }
  expect whole(steer(0.0, ByCue { sun: 70, landmarks: 10, compass: 20 }, torn)) == 20
  expect whole(steer(0.0, ByCue { sun: 20, landmarks: 10, compass: 70 }, torn)) == -20

  silence: Advice = ByCue { sun: none, landmarks: none, compass: none }
  expect whole(steer(123.0, plain_bird(1).trust, silence)) == 123
}

test "a bird that's flying straight away from home turns round at once" {
  behind: Advice = ByCue { sun: none, landmarks: none, compass: 180.0 }
  expect whole(steer(0.0, ByCue { sun: 15, landmarks: 15, compass: 70 }, behind).abs()) == 28
}

test "the leading cue is the most trusted one that's speaking" {
  trust: Trust = ByCue { sun: 20, landmarks: 50, compass: 30 }
  expect leading_cue(trust, ByCue { sun: 1.0, landmarks: none, compass: 2.0 }) == :compass
  expect leading_cue(trust, ByCue { sun: none, landmarks: none, compass: none }) is none
}
