// The county that the birds fly over. It's the same in every game.
import json { Json }
import ./geometry { Point }

pub const width = 200.0
pub const height = 140.0

pub const loft = Point(104.0, 72.0)

// How far it is from the loft to the edge of the map, on a bearing.
pub fn distance_to_edge(bearing: F64) -> F64 {
  step = Point(0.0, 0.0).moved(bearing, 1.0)
  across = if step.x > 0.0 { width - loft.x } else { loft.x }
  down = if step.y > 0.0 { height - loft.y } else { loft.y }
  1.0 / max(step.x.abs() / across, step.y.abs() / down)
}

test "the distance to the edge ends on one of the map's four sides" (bearing: i16) {
  end = loft.moved(F64(bearing), distance_to_edge(F64(bearing)))
  expect min(min(end.x, width - end.x), min(end.y, height - end.y)).is_near(0.0, 1e-9)
}

// The ore under Ironstone Moor drowns out the Earth's field, so no compass works there.
pub const ironstone = Point(149.0, 36.0)
pub const ironstone_radius = 18.0

pub fn is_over_ironstone(place: Point) -> Bool { place.distance_to(ironstone) <= ironstone_radius }

pub type Shape = steeple | windmill | castle | stones | lighthouse | wreck | chimney | bridge | oak

pub table Landmark | label: Str        | x: F64 | y: F64 | shape: Shape {
  st_columba       | "St Columba’s"    | 112.0  | 65.0   | :steeple
  pedlars_oak      | "Pedlar’s Oak"    | 105.0  | 93.0   | :oak
  harrow_mill      | "Harrow Mill"     | 110.0  | 113.0  | :windmill
  tanners_bridge   | "Tanner’s Bridge" | 128.0  | 76.0   | :bridge
  brickworks       | "Brickworks"      | 148.0  | 78.0   | :chimney
  mere_castle      | "Mere Castle"     | 169.0  | 81.0   | :castle
  gallows_oak      | "Gallows Oak"     | 126.0  | 53.0   | :oak
  grey_wethers     | "Grey Wethers"    | 141.0  | 42.0   | :stones
  old_smelter      | "Old Smelter"     | 158.0  | 28.0   | :chimney
  white_mill       | "White Mill"      | 87.0   | 85.0   | :windmill
  long_viaduct     | "Long Viaduct"    | 71.0   | 98.0   | :bridge
  saltby_keep      | "Saltby Keep"     | 54.0   | 111.0  | :castle
  nine_maidens     | "Nine Maidens"    | 127.0  | 92.0   | :stones
  tolling_spire    | "Tolling Spire"   | 147.0  | 102.0  | :steeple
  fen_pump         | "Fen Pump"        | 166.0  | 116.0  | :windmill
  kings_tower      | "King’s Tower"    | 84.0   | 60.0   | :castle
  cliff_abbey      | "Cliff Abbey"     | 63.0   | 49.0   | :steeple
  merry_widow      | "The Merry Widow" | 42.0   | 38.0   | :wreck
  gannet_light     | "Gannet Light"    | 25.0   | 27.0   | :lighthouse
  beacon_stones    | "Beacon Stones"   | 103.0  | 43.0   | :stones
  north_keep       | "North Keep"      | 99.0   | 19.0   | :castle
  ness_light       | "Ness Light"      | 47.0   | 74.0   | :lighthouse
  lime_kilns       | "Lime Kilns"      | 80.0   | 125.0  | :chimney
  hermits_oak      | "Hermit’s Oak"    | 180.0  | 50.0   | :oak
}

pub Landmark is Json

pub fn Landmark.place(self) -> Point { Point(@x, @y) }

// The other fanciers, who will put up a tired bird for the night.
pub table Host | label: Str       | x: F64 | y: F64 {
  pell         | "Mrs Pell’s"     | 74.0   | 29.0
  okafor       | "Dr Okafor’s"    | 125.0  | 20.0
  finch        | "Old Finch’s"    | 158.0  | 60.0
  vicar        | "the Vicar’s"    | 138.0  | 123.0
  marsh        | "Ivy Marsh’s"    | 91.0   | 108.0
  trewin       | "Cap’n Trewin’s" | 65.0   | 76.0
  bassi        | "Mr Bassi’s"     | 185.0  | 103.0
}

pub Host is Json

pub fn Host.place(self) -> Point { Point(@x, @y) }

// Every landmark and loft.
pub const building_places: List<Point> =
  Landmark.all.map(it => it.place()) + Host.all.map(it => it.place()) + [loft]
