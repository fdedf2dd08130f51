// How much country the map holds. A point on the map's sheet is measured as if the county just
// filled it, so what's drawn on the sheet keeps its size as the map draws back.
import ../rules/county { height, width }
import ../rules/geometry { Point }

// `corner` is the place at the sheet's top left. The sheet is `stretch` times as wide as the
// county.
pub data Scope { corner: Point = Point(0.0, 0.0), stretch: F64 = 1.0 }

pub fn Scope.on_sheet(self, place: Point) -> Point {
  Point((place.x - @corner.x) / @stretch, (place.y - @corner.y) / @stretch)
}

pub fn Scope.place_under(self, point: Point) -> Point {
  Point(@corner.x + point.x * @stretch, @corner.y + point.y * @stretch)
}

// The share of the sheet that's left clear at each edge, once the map has drawn back.
const margin = 0.05

// The margins open as a bird flies its first kilometers beyond the county, so the map doesn't jump.
const easing_kilometers = 6.0

// Holds the county and a track, and keeps them above `footing`, the share of the sheet's height
// that the zoom buttons take up.
pub fn scope_holding(track: [Point], footing: F64) -> Scope {
  var left = 0.0, top = 0.0, right = width, bottom = height
  for place in track {
    (left, right) = (min(left, place.x), max(right, place.x))
    (top, bottom) = (min(top, place.y), max(bottom, place.y))
  }

  beyond = max(max(-left, right - width), max(-top, bottom - height))
  opened = min(beyond / easing_kilometers, 1.0)
  (edges, foot) = (2.0 * margin * opened, footing * opened)
  stretch =
    max((right - left) / width / (1.0 - edges), (bottom - top) / height / (1.0 - edges - foot))
  corner = Point(
    (left + right - width * stretch) / 2.0,
    (top + bottom - height * stretch * (1.0 - foot)) / 2.0,
  )
  Scope { corner, stretch }
}
