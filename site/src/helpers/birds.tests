// Birds and journeys that are made by hand, for the tests of the rules.
import ../rules/bird { Bird, Whereabouts }
import ../rules/calendar { Date }
import ../rules/flight { Launch }
import ../rules/geometry { Point }
import ../rules/journey { Journey }
import ../rules/trust { ByCue, Trust }

// A middling bird, for other tests to start from.
pub fn plain_bird(id: Int) -> Bird {
  Bird {
    id,
    name: "Bird {id}",
    sex: if id % 2 == 0 { :cock } else { :hen },
    plumage: :blue_bar,
    first_season: 1,
    keenness: ByCue { sun: 3, landmarks: 3, compass: 3 },
    imprint: 0,
    trust: ByCue { sun: 33, landmarks: 33, compass: 34 },
  }
}

// Any two numbers give a trust, and every trust comes from some two.
pub fn any_trust(sun: u8, landmarks: u8) -> Trust {
  first = 4 + Int(sun) % 89
  second = 4 + Int(landmarks) % (93 - first)
  ByCue { sun: first, landmarks: second, compass: 100 - first - second }
}

pub fn launch_of(birds: List<Bird>) -> Launch {
  Launch {
    date: Date {},
    origin: Point(60.0, 105.0),
    weather: :clear,
    declination: 0,
    seed: 7,
    birds,
  }
}

// A journey that lasts for `minutes`, and ends as it's told to.
pub fn scripted(id: Int, minutes: Size, outcome: Whereabouts) -> Journey {
  real = launch_of([plain_bird(id)]).fly().journeys[0]
  Journey { ..real, steps: List.filled(minutes, real.steps[0]), outcome }
}
