test "a cloud hides the sun beneath it, until it has drifted on" {
  sky = Sky { weather: :broken, clouds: [Cloud { start: Point(50.0, 50.0), radius: 10.0 }] }
  expect not sky.shows_sun(Point(41.0, 50.0), 0)
  expect sky.shows_sun(Point(61.0, 50.0), 0)

  // After 100 minutes, it's 12 km further east.
  expect sky.shows_sun(Point(41.0, 50.0), 100)
  expect not sky.shows_sun(Point(71.0, 50.0), 100)
}

test "broken cloud leaves a fair part of the county in sun, and a fair part in shade" (seed: u32) {
  sky = Sky(:broken, seed)
  var sunny = 0
  for x in 0..10 {
    for y in 0..10 {
      if sky.shows_sun(Point(10.0 + F64(x) * 20.0, 7.0 + F64(y) * 14.0), 60) { sunny += 1 }
    }
  }

  expect 25 <= sunny <= 75
}
