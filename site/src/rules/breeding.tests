fn egg(seed: Int) -> Egg {
  Egg { id: 7, sex: :hen, first_season: 3, declination: 25, seed }
}

test "the founders all weigh the cues differently" {
  expect Set.of(founders().map(bird => (bird.trust.sun, bird.trust.landmarks))).size == 6
  expect founders()[0].trust == ByCue { sun: 25, landmarks: 12, compass: 63 }
}

test "a chick takes after its parents, but doesn't inherit their map" (seed: u32) {
  hen = Bird { ..founders()[0], known: [:white_mill] }
  cock = founders()[5]
  chick = hatch(egg(seed), hen, cock)
  expect chick.parents == ["Needle", "Parson"] and chick.known.is_empty()
  expect chick.plumage is :blue_bar | :chequer
  expect chick.keenness.sun is 2 | 3
  expect chick.keenness.landmarks is 1 | 2 | 4 | 5
  expect chick.keenness.compass is 3 | 4 | 5

  // The parents have 25, 12 and 63, and 22, 44 and 34.
  expect chick.trust == ByCue { sun: 23, landmarks: 28, compass: 49 }
}

test "some chicks outdo both parents" {
  (hen, cock) = (founders()[4], founders()[5])
  chicks = List.filled_by(100, seed => hatch(egg(seed), hen, cock))
  expect 15 <= chicks.count(chick => chick.keenness.landmarks == 5) <= 45
}

test "two white birds mostly have white chicks, but not always" {
  (hen, cock) = (founders()[4], Bird { ..founders()[5], plumage: :white })
  chicks = List.filled_by(100, seed => hatch(egg(seed), hen, cock))
  expect 45 <= chicks.count(chick => chick.plumage == :white) <= 75
}
