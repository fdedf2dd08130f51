test "the county just fills the map while a track stays in it, even along its edge" {
  expect scope_holding([Point(0.0, 0.0), Point(104.0, 72.0), Point(200.0, 140.0)], 0.2) == Scope {}
}

test "any track is held with the county, above the buttons and with little room to spare" (
  places: List<(i16, i16)>,
) {
  track = places.map(((x, y)) => Point(F64(x) / 7.0, F64(y) / 7.0)) + [Point(-6.0, 0.0)]
  scope = scope_holding(track, 0.2)
  points = (track + [Point(0.0, 0.0), Point(200.0, 140.0)]).map(place => scope.on_sheet(place))
  expect points.all(it => 9.99 < it.x < 190.01 and 6.99 < it.y < 105.01)
  expect points.any(it => it.x < 10.01 or it.y < 7.01)
  expect scope.place_under(points[0]).distance_to(track[0]) < 1e-6
}

test "the map draws back smoothly as a bird leaves the county" (bearing: u16) {
  var last = Scope {}
  for tenth in 0..2000 {
    scope = scope_holding([Point(104.0, 72.0).moved(F64(bearing), F64(tenth) / 10.0)], 0.2)
    expect 0.0 <= scope.stretch - last.stretch < 0.02
      and scope.corner.distance_to(last.corner) < 1.5
    last = scope
  }
}
