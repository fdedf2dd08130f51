// Places are in kilometers from the map's top left corner, and bearings are in degrees clockwise
// from true north.
import json { Json }

pub data Point { x: F64, y: F64 }
pub Point is Json

pub fn Point.new(x: F64, y: F64) -> Point { Point { x, y } }

pub fn Point.distance_to(self, other: Point) -> F64 {
  (east, south) = (other.x - @x, other.y - @y)
  (east * east + south * south).sqrt()
}

pub fn Point.bearing_to(self, other: Point) -> F64 {
  (other.x - @x).atan2(@y - other.y).to_degrees()
}

pub fn Point.moved(self, bearing: F64, distance: F64) -> Point {
  angle = bearing.to_radians()
  Point(@x + angle.sin() * distance, @y - angle.cos() * distance)
}

// The point that is `fraction` of the way from here to `other`.
pub fn Point.toward(self, other: Point, fraction: F64) -> Point {
  Point(@x + (other.x - @x) * fraction, @y + (other.y - @y) * fraction)
}

// The shorter turn from one bearing to another, from -180 to 180. A right turn is positive.
pub fn turn_between(from: F64, to: F64) -> F64 { (to - from + 180.0).floor_mod(360.0) - 180.0 }

pub fn whole(number: F64) -> Int { number.round().to_int() else panic("not a finite number") }

const winds: List<Text> = [
  "north", "north-east", "east", "south-east", "south", "south-west", "west", "north-west",
]

pub fn wind_name(bearing: F64) -> Text { winds[whole(bearing / 45.0).floor_mod(8)] }
