import json
import test_tabs { BrowserTab, TestColor, css, open_blank_tab }
import ./rules/game { Game }
import ./rules/geometry { Point }

// Opens the page on a saved game. Few frames are drawn, since each takes real time.
pub fn open_game(game: Game, has_touch_screen: Bool = false) -> BrowserTab {
  tab = open_blank_tab()
  if has_touch_screen { tab.add_touch_screen() }
  tab.resize(1366, 768)
  tab.set_frame_rate(2)
  tab.visit("/")
  tab.store(:local, "game", json.encode(game))
  tab.reload()
  tab
}

pub fn saved_game(tab: BrowserTab) -> Game {
  json.decode<Game>(tab.stored(:local, "game") else panic("nothing was saved"))
}

pub fn text_of(tab: BrowserTab, selector: Str) -> Text { tab.texts(css(selector)).join(" | ") }

// Where a place is on the overlay, in pixels. This goes by where the county's land is drawn.
pub fn pixel_of(tab: BrowserTab, place: Point) -> (F64, F64) {
  (land, sheet) = (tab.bounding_box(css("#county")), tab.bounding_box(css("#overlay")))
  (
    land.x - sheet.x + place.x / 200.0 * land.width,
    land.y - sheet.y + place.y / 140.0 * land.height,
  )
}

pub fn point_at_map(tab: BrowserTab, place: Point) {
  (x, y) = pixel_of(tab, place)
  tab.point_at(css("#overlay"), x, y)
}

pub fn click_map(tab: BrowserTab, place: Point) {
  point_at_map(tab, place)
  tab.pointer_down()
  tab.pointer_up()
}

// The color of the topmost paint that lies over the county at a place.
pub fn overlay_at(tab: BrowserTab, place: Point) -> TestColor {
  (x, y) = pixel_of(tab, place)
  top = tab.color_at(css("#overlay"), x, y)
  if top.a > 0 or not (0.0 <= place.x <= 200.0 and 0.0 <= place.y <= 140.0) { return top }
  air = tab.bounding_box(css("#air"))
  tab.color_at(css("#air"), place.x / 200.0 * air.width, place.y / 140.0 * air.height)
}

pub const crimson = TestColor { r: 184, g: 56, b: 44, a: 255 }
pub const violet = TestColor { r: 116, g: 66, b: 200, a: 255 }
