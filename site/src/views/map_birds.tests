// Clicking the birds on the map. These tests find a bird by its paint, as a player would.
import json
import random { Rng }
import test_tabs { BoundingBox, BrowserTab, TestColor, css, wait }
import ../helpers/edits { with_strays_at }
import ../helpers/games {
  flight_of, flying_by_default, journey_of, landed, released, short_tosses_until,
}
import ../helpers/map { pixel_of, slate }
import ../helpers/page { open_game, press_at, put_game, saved_text, text_of }
import ../helpers/panels { seek_minute }
import ../rules/county { Host, Landmark, loft }
import ../rules/game { Game }
import ../rules/geometry { Point }
import ../rules/journey { Journey }

with test_tabs

fn is_body(tab: BrowserTab, x: F64, y: F64) -> Bool { tab.color_at(css("#overlay"), x, y) == slate }

// The overlay's pixel for a place, or the one just inside its edge for a place that's beyond it.
fn pixel_on_map(tab: BrowserTab, place: Point) -> Point {
  sheet = tab.bounding_box(css("#overlay"))
  (x, y) = pixel_of(tab, place)
  margin = sheet.width / 80.0
  Point(x.clamp(margin, sheet.width - margin), y.clamp(margin, sheet.height - margin))
}

// The middle of a bird's body, at a pixel or as far above it as the zoom buttons could have put it.
fn body_from(tab: BrowserTab, start: Point) -> Point {
  step = tab.bounding_box(css("#overlay")).width / 600.0
  var low = start.y
  while not is_body(tab, start.x, low) {
    low -= step
    if low < start.y - 120.0 { panic("no bird is drawn there") }
  }

  if low == start.y { return start }
  var high = low
  while is_body(tab, start.x, high - step) { high -= step }
  Point(start.x, (low + high) / 2.0)
}

fn find_at_dusk(tab: BrowserTab, game: Game, name: Str) -> Point {
  body_from(tab, pixel_on_map(tab, journey_of(game, name).outcome.place()))
}

// A bird is about a fortieth as wide as the map.
fn is_clear_of_buttons(tab: BrowserTab, pixel: Point) -> Bool {
  sheet = tab.bounding_box(css("#overlay"))
  size = sheet.width / 40.0
  (x, y) = (sheet.x + pixel.x - size / 2.0, sheet.y + pixel.y - size / 2.0)
  box = BoundingBox { x, y, width: size, height: size }
  not tab.bounding_boxes(css(".zoomable button")).any(button => button.overlaps(box))
}

fn press_map(tab: BrowserTab, pixel: Point, is_by_touch: Bool = false) {
  press_at(tab, "#overlay", pixel.x, pixel.y, is_by_touch: is_by_touch)

  // Without a pause, the next press would be half of a double click.
  wait(1s)
}

fn followed(tab: BrowserTab) -> Text { text_of(tab, ".roll-call [aria-pressed=true] strong") }

fn county_width(tab: BrowserTab) -> F64 { tab.bounding_box(css("#county")).width }

test "a click or a tap follows each bird that's off the map after the Saltby Sands race" {
  set_time_limit(120s)
  is_phone = each(false, true)
  game = flying_by_default(2, 4, 5)
  tab = open_game(game, has_touch_screen: is_phone)
  if is_phone { tab.resize(390, 800) }
  tab.click("Skip to the end")
  for name in ["Tansy", "Parson", "Admiral"] {
    tab.click("Follow Needle")
    (width, bird) = (county_width(tab), find_at_dusk(tab, game, name))
    expect is_clear_of_buttons(tab, bird)
    press_map(tab, bird, is_by_touch: is_phone)
    expect tab.has_text(css(".report h3"), "What {name}’s cues said") and county_width(tab) < width
  }
}

test "birds with no trace in view can be followed, today or from the log, and nothing is saved" {
  set_time_limit(120s)
  game = flying_by_default(2, 6, 2)
  tab = open_game(game)
  tab.click("Skip to the end")
  if each(false, true) {
    for step in ["Plan the next toss", "Season 6, toss 2"] { tab.click(step) }
    wait(1s)
  }

  tab.click("Follow Needle")
  expect text_of(tab, "#flying :is(strong, small)") == "Tansy | 308 km out | Parson | 303 km out"
  saved = saved_text(tab)
  for name in ["Tansy", "Parson"] {
    expect tab.texts(css(".name-bird")).has("{name}, off the map")
    press_map(tab, find_at_dusk(tab, game, name))
    expect followed(tab) == name
  }

  expect saved_text(tab) == saved
}

// The birds are spread all round the loft, near and far, and one is beyond the zoom buttons.
fn scattered_flight(edit rng: Rng) -> Game {
  game = short_tosses_until(5, 2)
  places = game.birds.map(bird => {
    if bird.name == "Parson" {
      Point(180.0 + rng.float() * 30.0, 400.0)
    } else {
      loft.moved(rng.float() * 360.0, 30.0 + rng.float() * 200.0)
    }
  })

  released(with_strays_at(game, places), loft, :overcast)
}

// Zooms in, and drags a point as near to the middle as it will go. It's given as shares of the map.
fn zoom_toward(tab: BrowserTab, share: Point, times: Int) {
  if times == 0 { return }
  tab.press_in(css(".zoomable-frame"), "0")
  for _ in 0..times { tab.press("+") }
  frame = tab.bounding_box(css(".zoomable-frame"))
  for _ in 0..2.pow(times) {
    tab.point_at(css("#map"), frame.width / 2.0, frame.height / 2.0)
    tab.pointer_down()
    tab.point_at(css("#map"), (1.0 - share.x) * frame.width, (1.0 - share.y) * frame.height)
    wait(1s)
    tab.pointer_up()
  }
}

fn is_drawn(journey: Journey, minute: Int) -> Bool {
  minute < journey.minutes() or journey.outcome != :home
}

test "at any minute, on any screen and at any zoom, a click on a bird that's drawn follows it" {
  set_time_limit(240s)
  (width, is_by_touch) = each((1366, false), (390, true), (320, false))
  var rng = random.new(width), at_edge = 0, inside = 0
  tab = open_game(Game(2), has_touch_screen: is_by_touch)
  tab.resize(width, 800)
  for zooms in 0..3 {
    game = scattered_flight(edit rng)
    put_game(tab, game)
    tab.click("Skip to the end")
    minute = rng.below(181)
    seek_minute(tab, minute)
    drawn = flight_of(game).journeys.filter(it => is_drawn(it, minute))
    for journey in drawn[1..] {
      tab.click("Follow {drawn[0].bird.name}")
      place = journey.place_at(F64(minute))
      (whole, spot) = (tab.bounding_box(css("#overlay")), pixel_on_map(tab, place))
      zoom_toward(tab, Point(spot.x / whole.width, spot.y / whole.height), zooms)

      (x, y) = pixel_of(tab, place)
      start = pixel_on_map(tab, place)
      bird = body_from(tab, start)
      if start == Point(x, y) {
        // One that's really there may be passing under the buttons.
        if not is_clear_of_buttons(tab, bird) { continue }
        inside += 1
      } else {
        expect is_clear_of_buttons(tab, bird)
        at_edge += 1
      }

      // Two that are held in one corner are a tie.
      tied = drawn.filter(it => pixel_on_map(tab, it.place_at(F64(minute))) == start)
      press_map(tab, bird, is_by_touch: is_by_touch)
      expect tied.any(it => it.bird.name == followed(tab))
    }
  }

  expect at_edge >= 4 and inside >= 2
}

test "a bird comes before a trace that passes under it, and the nearer of two birds wins" {
  set_time_limit(120s)
  game = flying_by_default(2, 1, 5)
  journeys = flight_of(game).journeys
  tab = open_game(game)
  var under = 0, overlapping = 0
  for minute in 2..40 by 2 {
    seek_minute(tab, minute)
    birds = journeys.map(it => (it.bird.name, it.place_at(F64(minute))))
    for journey in journeys {
      for step in journey.steps[..minute] {
        // This is a point of one bird's trace that's under another bird.
        nearest = birds.map(((name, place)) => (place.distance_to(step.place), name)).sorted()
        ((gap, name), (next_gap, _)) = (nearest[0], nearest[1])
        if name == journey.bird.name or gap > 2.0 or next_gap - gap < 0.4 { continue }
        (x, y) = pixel_of(tab, step.place)
        press_map(tab, Point(x, y))
        expect followed(tab) == name
        under += 1
        if next_gap < 2.5 { overlapping += 1 }
        break
      }
    }
  }

  expect under >= 5 and overlapping >= 2
}

test "of two birds at one loft, a click follows the top one, and a click on nothing does nothing" {
  set_time_limit(120s)
  tab = open_game(landed(flying_by_default(2, 4, 5)))
  expect text_of(tab, "#boarding :is(strong, small)")
    == "Needle | Old Finch’s | Dandy | Old Finch’s"
  for (before, place, after) in [
    ("Marigold", Host.finch.place(), "Needle"),
    ("Dandy", Host.finch.place(), "Dandy"),
    ("Dandy", Landmark.gannet_light.place(), "Dandy"),
  ] {
    tab.click("Follow {before}")
    (x, y) = pixel_of(tab, place)
    press_map(tab, Point(x, y))
    expect followed(tab) == after
  }
}
