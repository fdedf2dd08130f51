// The weather on the day of a flight, and where it lets the sun through.
import json { Json }
import random
import ./county
import ./geometry { Point }

pub table Weather | label: Str {
  clear           | "Clear"
  broken          | "Broken cloud"
  overcast        | "Overcast"
}

pub Weather is Json

// Clouds drift east, by this many kilometers a minute.
const wind_speed = 0.12

pub data Cloud { start: Point, radius: F64 }

pub fn Cloud.center(self, minute: F64) -> Point { Point(@start.x + minute * wind_speed, @start.y) }

pub data Sky { weather: Weather, clouds: List<Cloud> = [] }

pub fn Sky.new(weather: Weather, seed: Int) -> Sky {
  claim result.weather == weather

  Sky { weather, clouds: if weather == :broken { scatter_clouds(seed) } else { [] } }
}

// One cloud goes somewhere in each cell of a grid, so that no day is all gaps or all cloud.
fn scatter_clouds(seed: Int) -> List<Cloud> {
  var rng = random.new(seed), clouds = List<Cloud>()
  for row in 0..3 {
    for column in 0..5 {
      x = (F64(column) - 0.7 + rng.float() * 0.8) * county.width / 4.2
      y = (F64(row) + 0.15 + rng.float() * 0.7) * county.height / 3.0
      clouds.push(Cloud { start: Point(x, y), radius: 14.0 + rng.float() * 9.0 })
    }
  }

  clouds
}

pub fn Sky.shows_sun(self, place: Point, minute: Int) -> Bool {
  claim if @weather == :overcast { not result }
  claim if @weather == :clear { result }
  claim if @weather == :broken {
    result == every cloud in @clouds { cloud.center(F64(minute)).distance_to(place) > cloud.radius }
  }

  match @weather {
    :clear => true
    :broken => @clouds.all(cloud => cloud.center(F64(minute)).distance_to(place) > cloud.radius)
    :overcast => false
  }
}
