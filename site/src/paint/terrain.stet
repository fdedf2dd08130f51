// The land and the sea. Apart from the moor, this is scenery, and makes no difference to a bird.
import browser
import random { Rng }
import ../rules/county { building_places, height, ironstone, ironstone_radius, width }
import ../rules/geometry { Point }
import ./drawing { Pen, at, circle, fill, paper, shape, stroke }
import ./names { Name }

const mainland = `
  M60 -5C53 4 61 9 56 16S50 24 55 31S53 40 56 46S53 55 54 61S45 66 43 72S50 81 46 88
  S49 97 43 103S36 110 39 118S33 128 39 134S40 141 41 145H205V-5Z
  `
const isle = `M13 18C16 13 22 16 25 18S32 22 30 27S24 33 20 30S9 25 13 18Z`
const mere = `M175 73C178 68 186 69 190 71S196 77 191 78S184 76 181 78S173 77 175 73Z`
const rivers = `
  M139 -2C136 8 143 14 136 22S128 30 132 40S136 52 131 60S130 70 128 76S119 84 119 94
  S126 106 123 116S128 132 124 142M73 56C78 66 74 72 77 80S73 92 71 98S72 110 64 117S48 128 37 129
  M191 78C196 88 192 94 195 102S188 116 192 124S186 136 188 142
  `
const roads = `
  M104 72Q108 70 112 65T126 53T141 42T167 20M104 72Q116 77 128 76T148 78T180 84
  M104 72Q102 84 105 93T110 113T112 130M104 72Q94 76 87 85T71 98T46 117M105 93Q116 96 127 92
  T147 102T175 122M104 72Q92 68 84 60T63 49M112 65Q104 56 103 43T99 19
  `

// Each of these is the middle of a patch, and its radius.
const woods = [
  (88.0, 38.0, 11.0), (116.0, 33.0, 8.0), (184.0, 40.0, 12.0), (96.0, 126.0, 8.0),
  (141.0, 63.0, 6.0), (62.0, 88.0, 6.0), (160.0, 94.0, 7.0), (92.0, 97.0, 5.0), (64.0, 131.0, 6.0),
]

const hills = [(78.0, 11.0, 11.0), (118.0, 7.0, 8.0), (184.0, 13.0, 13.0), (152.0, 7.0, 8.0)]
const fens = [(180.0, 130.0, 14.0), (156.0, 131.0, 10.0), (180.0, 113.0, 7.0)]

pub const terrain_names: List<Name> = [
  Name { text: "Ironstone Moor", lettering: :moor, place: Point(156.0, 38.5), drop: -1.7 },
  Name { text: "no compass here", lettering: :moor_note, place: Point(156.0, 38.5), drop: 1.7 },
  Name { text: "T H E   G R E Y   S E A", lettering: :sea, place: Point(23.0, 54.0) },
]

const water = "#b7d3d0"
const shore = "#5f8a8c"

pub fn paint_terrain(pen: Pen) {
  var rng = random.new(11)
  land = Path2D(mainland + isle)
  paint_sea(pen, land)
  shape(pen, mainland + isle, paper, outline: shore, width: 0.3)

  pen.save()
  pen.clip(land)
  paint_fields(pen, edit rng)
  paint_moor(pen, edit rng)
  pen.set_line_dash([0.7, 0.7])
  shape(pen, roads, "transparent", outline: "#c4ad84", width: 0.22)
  pen.set_line_dash(List<F64>())
  shape(pen, rivers, "transparent", outline: "#9cc0c2", width: 0.7)
  shape(pen, mere, water, outline: shore, width: 0.2)
  pen.restore()

  paint_growth(pen, edit rng)
}

// Rings of ripples follow the coast, as on an engraved chart.
fn paint_sea(pen: Pen, land: Path2D) {
  pen.fill_style = "#a9c9c8"
  pen.fill_rect(0, 0, width, height)
  for reach in [13.0, 8.0, 4.4, 1.8] {
    pen.stroke_style = "#96bab9"
    pen.line_width = reach + 0.3
    pen.stroke(land)
    pen.stroke_style = "hsl(172 24% {82.0 - reach * 0.6}%)"
    pen.line_width = reach
    pen.stroke(land)
  }
}

fn paint_fields(pen: Pen, edit rng: Rng) {
  for _ in 0..420 {
    place = Point(40.0 + rng.float() * 160.0, 14.0 + rng.float() * 126.0)
    (across, down) = (14.0 + rng.float() * 26.0, 12.0 + rng.float() * 18.0)
    pen.fill_style = "hsl({45.0 + rng.float() * 45.0} 42% 58% / 0.09)"
    at(pen, place, () => pen.fill_rect(0, 0, across, down), bearing: place.x * 0.4 - place.y * 0.3)
  }
}

fn paint_moor(pen: Pen, edit rng: Rng) {
  circle(pen, ironstone, ironstone_radius)
  fill(pen, "rgb(176 98 62 / 0.16)")
  stroke(pen, "#b0623e", 0.22, dashes: [0.2, 0.8])
  for place in scatter([(ironstone.x, ironstone.y, ironstone_radius - 1.0)], 0.9, edit rng) {
    circle(pen, place, 0.16)
    fill(pen, "rgb(150 78 48 / 0.4)")
  }
}

fn paint_growth(pen: Pen, edit rng: Rng) {
  for place in scatter(hills, 0.1, edit rng) {
    at(pen, place, () => {
      shape(pen, "M-17 5Q-7 -9 0 -11Q7 -9 17 5", "#e6d9b6", outline: "#a8946c")
      shape(pen, "M2 -7L4 0M6 -5L8 2M10 -1L11 3", "transparent", outline: "#bba982", width: 0.8)
    })
  }

  for place in scatter(woods, 0.55, edit rng) {
    leaves = "hsl({82.0 + rng.float() * 22.0} 26% {66.0 + rng.float() * 7.0}%)"
    tree = "M0 6V2C-7 3 -6 -3 -3 -3C-4 -8 4 -8 3 -3C6 -3 7 3 0 2"
    at(pen, place, () => shape(pen, tree, leaves, outline: "#8a9a6c", width: 0.7))
  }

  for place in scatter(fens, 0.16, edit rng) {
    tuft = "M-6 0H6M0 -1V-6M-2 -1L-4 -5M2 -1L4 -5"
    at(pen, place, () => shape(pen, tuft, "transparent", outline: "#93ab96", width: 0.8))
  }
}

// Random places in the patches, from the back to the front, that keep clear of the buildings.
fn scatter(patches: [(F64, F64, F64)], density: F64, edit rng: Rng) -> List<Point> {
  var places = List<Point>()
  for (x, y, radius) in patches {
    for _ in 0..(radius * radius * density).to_int_clamped(0, 1000) {
      place = Point(x, y).moved(rng.float() * 360.0, radius * rng.float().sqrt())
      if building_places.all(building => building.distance_to(place) > 5.0) { places.push(place) }
    }
  }

  places.sorted_by(place => place.y)
}
