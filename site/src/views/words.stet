// How the game's facts are put into words.
import ../rules/bird { Bird, Whereabouts }
import ../rules/calendar { Date, tosses_per_season }
import ../rules/county { loft }
import ../rules/flight { Launch }
import ../rules/geometry { Point, whole, wind_name }
import ../rules/races { race_of }
import ../rules/senses { sight_range }

pub fn place_words(place: Point) -> Text {
  "{whole(place.distance_to(loft))} km {wind_name(loft.bearing_to(place))}"
}

// How far out a bird is that's still flying once its day is over. One that's just out of sight
// of the loft mustn't be rounded down to a distance from which it would have come home.
pub fn stray_distance_words(place: Point) -> Text {
  distance = place.distance_to(loft)
  if distance.round() <= sight_range < distance {
    "{((distance * 10.0).ceil() / 10.0).to_fixed(1)} km"
  } else {
    "{whole(distance)} km"
  }
}

pub fn whereabouts_words(whereabouts: Whereabouts) -> Text {
  match whereabouts {
    :home => "Home"
    :flying(place) =>
      "Still flying, {stray_distance_words(place)} {wind_name(loft.bearing_to(place))}"
    :boarding(host) => "Boarding at {host.label}"
  }
}

pub fn lineage_words(bird: Bird) -> Text {
  if bird.parents.is_empty() { return "Founding {bird.sex.name}" }
  "{if bird.sex == :hen { "Daughter" } else { "Son" }} of {bird.parents.join(" and ")}"
}

pub fn day_words(date: Date) -> Text {
  if date.is_race_day() {
    "The {race_of(date.season).label} race"
  } else {
    "Toss {date.day} of {tosses_per_season}"
  }
}

pub fn flight_words(date: Date) -> Text {
  day = if date.is_race_day() { "{race_of(date.season).label} race" } else { "toss {date.day}" }
  "Season {date.season}, {day}"
}

pub fn start_words(launch: Launch) -> Text {
  if launch.entered() == 0 { "Strays only" } else { place_words(launch.origin) }
}

// A logged flight's field is read from the save, so it can be any Int.
pub fn angle_words(degrees: Int) -> Text {
  "{i128(degrees).abs()}° {if degrees > 0 { "east" } else { "west" }}"
}

pub fn pole_words(declination: Int) -> Text {
  if declination == 0 { "Steady" } else { "Swung {angle_words(declination)}" }
}

expect place_words(Point(74.0, 112.0)) == "50 km south-west"
