// A player reads this figure against the help's rule, that a bird within 15 km at dusk is home.
fn check_figure_for(place: Point) {
  distance = place.distance_to(loft)
  figure = distance_words(place, true).strip_suffix(" km") else panic("it has no unit")
  shown = figure.to_float() else panic("it isn't a number")
  expect (shown > 15.0) == (distance > 15.0)
  if 15.0 < distance < 15.5 {
    expect figure.size == 4 and -1e-9 < shown - distance < 0.1
  } else {
    expect figure == "{whole(distance)}"
  }
}

test "a stray's distance reads as over 15 km just when it is" (bearing: u16, meters: u16) {
  check_figure_for(loft.moved(F64(bearing), F64(meters) / 1000.0))
  check_figure_for(loft.moved(F64(bearing), 14.5 + F64(meters % 1500) / 1000.0))
}

test "that holds at each boundary, and a hair to either side" {
  distance = each(14.5, 15.0, 15.1, 15.2, 15.3, 15.4, 15.5)
  for hair in [-2e-14, 0.0, 2e-14] { check_figure_for(Point(104.0, 72.0 - distance + hair)) }
}
