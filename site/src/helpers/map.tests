// Pointing at the map, and reading back its paint and its names.
import test_tabs { BoundingBox, BrowserTab, TestColor, css }
import ../rules/geometry { Point }
import ./page { press_at }

pub fn is_in_county(place: Point) -> Bool { 0.0 <= place.x <= 200.0 and 0.0 <= place.y <= 140.0 }

// Where a place is on the overlay, in pixels. This goes by where the county's land is drawn.
pub fn pixel_of(tab: BrowserTab, place: Point) -> (F64, F64) {
  (land, sheet) = (tab.bounding_box(css("#county")), tab.bounding_box(css("#overlay")))
  (
    land.x - sheet.x + place.x / 200.0 * land.width,
    land.y - sheet.y + place.y / 140.0 * land.height,
  )
}

pub fn point_at_map(tab: BrowserTab, place: Point) {
  (x, y) = pixel_of(tab, place)
  tab.point_at(css("#overlay"), x, y)
}

pub fn click_map(tab: BrowserTab, place: Point) {
  (x, y) = pixel_of(tab, place)
  press_at(tab, "#overlay", x, y)
}

pub fn air_at(tab: BrowserTab, place: Point) -> TestColor {
  air = tab.bounding_box(css("#air"))
  tab.color_at(css("#air"), place.x / 200.0 * air.width, place.y / 140.0 * air.height)
}

// The overlay's color at a place, or the air's if the overlay is clear there.
pub fn overlay_or_air_at(tab: BrowserTab, place: Point) -> TestColor {
  (x, y) = pixel_of(tab, place)
  top = tab.color_at(css("#overlay"), x, y)
  if top.a > 0 or not is_in_county(place) { top } else { air_at(tab, place) }
}

pub const crimson = TestColor { r: 184, g: 56, b: 44, a: 255 }
pub const violet = TestColor { r: 116, g: 66, b: 200, a: 255 }
pub const slate = TestColor { r: 107, g: 122, b: 146, a: 255 }

pub fn boxes_of(tab: BrowserTab, selector: Str) -> List<BoundingBox> {
  if tab.count(css(selector)) == 0 { [] } else { tab.bounding_boxes(css(selector)) }
}

pub fn holds(outer: BoundingBox, inner: BoundingBox) -> Bool {
  outer.x - 0.5 <= inner.x
    and inner.x + inner.width <= outer.x + outer.width + 0.5
    and outer.y - 0.5 <= inner.y
    and inner.y + inner.height <= outer.y + outer.height + 0.5
}

// No bird's name touches another, the scale bar or the zoom buttons.
pub fn are_birds_clear(tab: BrowserTab) -> Bool {
  var taken = boxes_of(tab, "#scale-bar, .name-scale, .zoomable button")
  for box in boxes_of(tab, ".name-bird") {
    if taken.any(other => other.overlaps(box)) { return false }
    taken.push(box)
  }

  true
}

// Whether a bird's name can be seen whole.
pub fn is_named(tab: BrowserTab, name: Str) -> Bool {
  index = tab.texts(css(".name-bird")).find_where(it => it.cut(',').0 == name) else return false
  holds(tab.bounding_box(css(".zoomable-frame")), boxes_of(tab, ".name-bird")[index])
}

// The size of each name's type on the screen, in pixels.
pub fn type_sizes(tab: BrowserTab) -> List<F64> {
  [".names:has(~ #overlay)", "#overlay ~ .names"].flat_map(layer => {
    units = (tab.attribute(css(layer), "viewBox") else "").words().list()[2].to_float() else 0.0
    pixels = tab.bounding_box(css(layer)).width
    List.filled_by(tab.count(css("{layer} text")), i => {
      size = tab.attribute(css("{layer} text:nth-of-type({i + 1})"), "font-size") else ""
      (size.to_float() else 0.0) * pixels / units
    })
  })
}
