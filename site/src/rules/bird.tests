// A middling bird, for other tests to start from.
pub fn plain_bird(id: Int) -> Bird {
  Bird {
    id,
    name: "Bird {id}",
    sex: if id % 2 == 0 { :cock } else { :hen },
    plumage: :blue_bar,
    first_season: 1,
    keenness: ByCue { sun: 3, landmarks: 3, compass: 3 },
    imprint: 0,
    trust: ByCue { sun: 33, landmarks: 33, compass: 34 },
  }
}

test "a compass is off by as much as the field has swung since the bird hatched" {
  bird = Bird { ..plain_bird(1), imprint: 25 }
  expect [25, 65, 0, 218].map(swing => bird.compass_error(swing)) == [0, 40, -25, -167]
}
