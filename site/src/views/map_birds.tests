// Clicking the birds on the map. These tests find a bird by its paint, as a player would.
import test_tabs { BoundingBox, BrowserTab, TestColor, css, wait }
import ../helpers { open_game, pixel_of, text_of }
import ../rules/game { Game, flying_by_default }
import ../rules/geometry { Point }
import ./flight_panel { flight_of }

with test_tabs

const slate = TestColor { r: 107, g: 122, b: 146, a: 255 }

fn is_body(tab: BrowserTab, x: F64, y: F64) -> Bool { tab.color_at(css("#overlay"), x, y) == slate }

// The overlay's pixel for a place, or the one just inside its edge for a place that's beyond it.
fn pixel_on_map(tab: BrowserTab, place: Point) -> Point {
  sheet = tab.bounding_box(css("#overlay"))
  (x, y) = pixel_of(tab, place)
  margin = sheet.width / 80.0
  Point(x.clamp(margin, sheet.width - margin), y.clamp(margin, sheet.height - margin))
}

// The middle of a bird's body, at a pixel or as far above it as the zoom buttons could have put it.
fn body_from(tab: BrowserTab, start: Point) -> Point {
  step = tab.bounding_box(css("#overlay")).width / 600.0
  var low = start.y
  while not is_body(tab, start.x, low) {
    low -= step
    if low < start.y - 120.0 { panic("no bird is drawn there") }
  }

  if low == start.y { return start }
  var high = low
  while is_body(tab, start.x, high - step) { high -= step }
  Point(start.x, (low + high) / 2.0)
}

fn find_at_dusk(tab: BrowserTab, game: Game, name: Str) -> Point {
  journey = flight_of(game).journeys.first_where(it => it.bird.name == name) else panic("no flier")
  body_from(tab, pixel_on_map(tab, journey.outcome.place()))
}

// A bird is about a fortieth as wide as the map.
fn is_clear_of_buttons(tab: BrowserTab, pixel: Point) -> Bool {
  sheet = tab.bounding_box(css("#overlay"))
  size = sheet.width / 40.0
  (x, y) = (sheet.x + pixel.x - size / 2.0, sheet.y + pixel.y - size / 2.0)
  box = BoundingBox { x, y, width: size, height: size }
  not tab.bounding_boxes(css(".zoomable button")).any(button => button.overlaps(box))
}

fn press_map(tab: BrowserTab, pixel: Point, is_by_touch: Bool = false) {
  if is_by_touch {
    tab.finger_down(css("#overlay"), pixel.x, pixel.y)
    tab.finger_up()
  } else {
    tab.point_at(css("#overlay"), pixel.x, pixel.y)
    tab.pointer_down()
    tab.pointer_up()
  }

  // Without a pause, the next press would be half of a double click.
  wait(1s)
}

fn followed(tab: BrowserTab) -> Text { text_of(tab, ".roll-call [aria-pressed=true] strong") }

fn county_width(tab: BrowserTab) -> F64 { tab.bounding_box(css("#county")).width }

test "a click or a tap follows each bird that's off the map after the Saltby Sands race" {
  set_time_limit(120s)
  is_phone = each(false, true)
  game = flying_by_default(2, 4, 5)
  tab = open_game(game, has_touch_screen: is_phone)
  if is_phone { tab.resize(390, 800) }
  tab.click("Skip to the end")
  for name in ["Tansy", "Parson", "Admiral"] {
    tab.click("Follow Needle")
    (width, bird) = (county_width(tab), find_at_dusk(tab, game, name))
    expect is_clear_of_buttons(tab, bird)
    press_map(tab, bird, is_by_touch: is_phone)
    expect tab.has_text(css(".report h3"), "What {name}’s cues said") and county_width(tab) < width
  }
}

test "birds with no trace in view can be followed, today or from the log, and nothing is saved" {
  set_time_limit(120s)
  game = flying_by_default(2, 6, 2)
  tab = open_game(game)
  tab.click("Skip to the end")
  if each(false, true) {
    for step in ["Plan the next toss", "Season 6, toss 2"] { tab.click(step) }
    wait(1s)
  }

  tab.click("Follow Needle")
  expect text_of(tab, "#flying :is(strong, small)") == "Tansy | 308 km out | Parson | 303 km out"
  saved = tab.stored(:local, "game")
  for name in ["Tansy", "Parson"] {
    expect tab.texts(css(".name-bird")).has("{name}, off the map")
    press_map(tab, find_at_dusk(tab, game, name))
    expect followed(tab) == name
  }

  expect tab.stored(:local, "game") == saved
}
