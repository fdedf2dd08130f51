// A pigeon: what it was born with, what it has learned, and where it is.
import json { Json }
import ./calendar { Season }
import ./county { Host, Landmark, loft }
import ./geometry { Point }
import ./trust { ByCue, Trust }

pub type Sex = hen | cock
pub type Plumage = blue_bar | chequer | red | mealy | white | black

// How sharply a bird reads a cue. It's inherited, and no training changes it.
pub type Keenness = Int where 1 <= it <= 5

pub type Whereabouts = home | flying(Point) | boarding(Host)

pub fn Whereabouts.place(self) -> Point {
  match self {
    :home => loft
    :flying(place) => place
    :boarding(host) => host.place()
  }
}

pub data Bird {
  key id: Int,
  name: Text,
  sex: Sex,
  plumage: Plumage,
  first_season: Season,
  parents: List<Text> = [],
  keenness: ByCue<Keenness>,
  // The declination when it hatched. Its compass takes that for north all its life.
  imprint: Int,
  trust: Trust,
  known: List<Landmark> = [],
  whereabouts: Whereabouts = :home,
  points: Int = 0,
}

pub Bird is Json

// How far to the right of home its compass points, now that the field has moved. It's from -180 to
// 179.
pub fn Bird.compass_error(self, declination: Int) -> Int {
  claim -180 <= result < 180 and (declination - @imprint - result) % 360 == 0

  (declination.floor_mod(360) - @imprint.floor_mod(360) + 180).floor_mod(360) - 180
}
