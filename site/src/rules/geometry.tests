expect Point(1.0, 1.0).distance_to(Point(4.0, 5.0)) == 5.0
expect Point(0.0, 8.0).toward(Point(4.0, 0.0), 0.25) == Point(1.0, 6.0)

test "north is up the map, and east is to the right" {
  here = Point(10.0, 10.0)
  expect whole(here.bearing_to(Point(10.0, 0.0))) == 0
  expect whole(here.bearing_to(Point(20.0, 10.0))) == 90
  expect whole(here.bearing_to(Point(0.0, 20.0))) == -135
}

test "moving along a bearing ends on that bearing" (degrees: i16) {
  here = Point(30.0, 40.0)
  there = here.moved(F64(degrees), 7.0)
  expect here.distance_to(there).is_near(7.0, 1e-9)
  expect turn_between(here.bearing_to(there), F64(degrees)).abs() < 1e-6
}

expect turn_between(350.0, 10.0) == 20.0
expect turn_between(10.0, 350.0) == -20.0
expect [0.0, 100.0, -135.0, 350.0].map(wind_name) == ["north", "east", "south-west", "north"]
