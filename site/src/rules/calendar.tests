test "the pole holds still for the first season" {
  expect Drift.east.declination(Date { season: 1, day: each(1, 2, 3, 4, 5) }) == 0
}

test "after that it moves with every flight, either way round" {
  expect Drift.east.declination(Date { season: 2, day: 2 }) == 5
  expect Drift.east.declination(Date { season: 3, day: 1 }) == 25
  expect Drift.west.declination(Date { season: 4, day: 5 }) == -105
  expect Drift.east.declination(Date { season: 6, day: 5 }) == 218
}
