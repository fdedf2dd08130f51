// How the game's facts are put into words.
import ../rules/bird { Bird, Whereabouts }
import ../rules/calendar { Date, tosses_per_season }
import ../rules/county { loft }
import ../rules/flight { Entry, Launch }
import ../rules/geometry { Point, whole, wind_name }
import ../rules/journey { dusk }
import ../rules/logbook { Outing }
import ../rules/races { race_of }
import ../rules/senses { sight_range }

// How far a place is from the loft. Once its day is over, a bird that's just out of sight of the
// loft mustn't be rounded down to a distance from which it would have come home.
fn distance_words(place: Point, is_day_over: Bool) -> Text {
  distance = place.distance_to(loft)
  if is_day_over and distance.round() <= sight_range < distance {
    "{((distance * 10.0).ceil() / 10.0).to_fixed(1)} km"
  } else {
    "{whole(distance)} km"
  }
}

pub fn place_words(place: Point, is_day_over: Bool = false) -> Text {
  "{distance_words(place, is_day_over)} {wind_name(loft.bearing_to(place))}"
}

// This leaves out the place of a bird that's flying.
pub fn status_words(whereabouts: Whereabouts) -> Text {
  match whereabouts {
    :home => "Home"
    :flying(_) => "Still flying"
    :boarding(host) => "Boarding at {host.label}"
  }
}

// Where a bird is between flights.
pub fn whereabouts_words(whereabouts: Whereabouts) -> Text {
  :flying(place) = whereabouts else return status_words(whereabouts)
  "{status_words(whereabouts)}, {place_words(place, is_day_over: true)}"
}

// How a day ended, on a bird's card.
pub fn outing_words(outing: Outing) -> Text {
  status = status_words(outing.outcome)
  if outing.outcome == :home { "{status}, {outing.minutes} min" } else { status }
}

// The roll call's headings give the status, so this has only the rest. `bird` is as it set off.
pub fn entry_words(entry: Entry, bird: Bird) -> Text {
  match entry.whereabouts {
    :home if bird.whereabouts != :home => "Stray, back"
    :home => "{entry.minutes} min"
    :flying(place) => "{distance_words(place, entry.minutes == dusk)} out"
    :boarding(host) => host.label
  }
}

pub fn lineage_words(bird: Bird) -> Text {
  if bird.parents.is_empty() { return "Founding {bird.sex.name}" }
  "{if bird.sex == :hen { "Daughter" } else { "Son" }} of {bird.parents.join(" and ")}"
}

pub fn day_words(date: Date) -> Text {
  if date.is_race_day() {
    "The {race_of(date.season).label} race"
  } else {
    "Toss {date.day} of {tosses_per_season}"
  }
}

pub fn flight_words(date: Date) -> Text {
  day = if date.is_race_day() { "{race_of(date.season).label} race" } else { "toss {date.day}" }
  "Season {date.season}, {day}"
}

pub fn start_words(launch: Launch) -> Text {
  if launch.entered() == 0 { "Strays only" } else { place_words(launch.origin) }
}

// A logged flight's field is read from the save, so it can be any Int.
pub fn angle_words(degrees: Int) -> Text {
  "{i128(degrees).abs()}° {if degrees > 0 { "east" } else { "west" }}"
}

// The short form, for the log's column.
pub fn swing_words(declination: Int) -> Text {
  if declination == 0 { "Steady" } else { angle_words(declination) }
}

pub fn pole_words(declination: Int) -> Text {
  swing = swing_words(declination)
  if declination == 0 { swing } else { "Swung {swing}" }
}

expect place_words(Point(74.0, 112.0)) == "50 km south-west"
