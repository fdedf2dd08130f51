// Where the map's sheet is on the screen, and what's in the way there.
import ../rules/county
import ../rules/geometry { Point }
import ./arranging { Area }
import ./scope { Scope }

// The map as it's zoomed, in pixels from its top left corner. `window` is the part that's seen.
pub data Screen { width: F64, window: Area, buttons: Area, scope: Scope }

// These three take points on the sheet.
pub fn Screen.pixel_of(self, point: Point) -> Point {
  Point(point.x * @width / county.width, point.y * @width / county.width)
}

pub fn Screen.area_between(self, top_left: Point, bottom_right: Point) -> Area {
  (start, end) = (@pixel_of(top_left), @pixel_of(bottom_right))
  Area { left: start.x, top: start.y, right: end.x, bottom: end.y }
}

// Moves a point straight up or down, until the zoom buttons are further from it than `radius`.
pub fn Screen.clear_of_buttons(self, point: Point, radius: F64) -> Point {
  // The screen hasn't been measured yet.
  if @width == 0.0 { return point }

  scale = @width / county.width
  area = Area.around(@pixel_of(point), 2.0 * radius * scale, 2.0 * radius * scale)
  if area.is_clear_of([@buttons]) { return point }
  Point(point.x, point.y + (area.moved_clear_of([@buttons], @window).top - area.top) / scale)
}
