import random
import test_tabs { BrowserTab, TestColor, css, wait }
import ../helpers/games { flown, released, short_tosses_until }
import ../helpers/map { click_map, crimson, overlay_or_air_at, point_at_map, slate, violet }
import ../helpers/page { open_game, press_at, put_game, saved_game, text_of }
import ../rules/county { loft }
import ../rules/game { Game }
import ../rules/geometry { whole }

with test_tabs

test "a click on the map moves the pin, and the panel says where it is" {
  tab = open_game(Game(2))
  click_map(tab, Point(74.0, 112.0))
  expect text_of(tab, "#distance") == "50 km south-west"
  expect overlay_or_air_at(tab, Point(74.0, 110.0)) == crimson

  // That's too near for a toss.
  click_map(tab, Point(110.0, 72.0))
  expect text_of(tab, "#distance") == "20 km east"
  expect overlay_or_air_at(tab, Point(74.0, 110.0)) != crimson
}

test "a click lands in the right place on a zoomed map, and a drag leaves the pin alone" {
  tab = open_game(Game(2))
  tab.click("Zoom in")
  wait(1s)
  click_map(tab, Point(134.0, 72.0))
  expect text_of(tab, "#distance") == "30 km east"

  point_at_map(tab, Point(80.0, 50.0))
  tab.pointer_down()
  point_at_map(tab, Point(95.0, 60.0))
  tab.pointer_up()
  expect text_of(tab, "#distance") == "30 km east"
}

fn map_width(tab: BrowserTab) -> F64 { tab.bounding_box(css("#overlay")).width }

test "a double click zooms in and leaves the pin where it was, and a single click moves it" {
  tab = open_game(Game(2))
  width = map_width(tab)
  point_at_map(tab, Point(63.0, 49.0))
  tab.double_click(css("#overlay"))
  wait(1s)
  expect map_width(tab) == width * 2.0
  expect tab.texts(css(".place-picker span"))[..2] == ["172°", "35 km"]
  click_map(tab, Point(63.0, 49.0))
  expect tab.texts(css(".place-picker span"))[..2] == ["299°", "47 km"]
}

test "two presses move the pin just when they don't zoom, by mouse or by touch" {
  set_time_limit(120s)
  is_by_touch = each(false, true)
  tab = open_game(Game(2), has_touch_screen: is_by_touch)
  var zooms = 0

  // These zoom in twice, and then back out, with some between that are too slow or too far apart.
  for (pause, gap) in [(0ms, 0.0), (400ms, 0.0), (200ms, 15.0), (100ms, 60.0), (100ms, 0.0)] {
    tab.type("Release from", "Brickworks")
    width = map_width(tab)
    for x in [200.0, 200.0 + gap] {
      press_at(tab, "#map", x, 200.0, is_by_touch: is_by_touch)
      wait(pause)
    }

    wait(1s)
    has_zoomed = map_width(tab) != width
    expect (tab.value("Release from") == "Brickworks") == has_zoomed
    if has_zoomed { zooms += 1 }
  }

  tab.reload()
  expect zooms == 3 and tab.value("Release from") == "Brickworks"
}

test "a place can be picked by name, if the van can reach it" {
  // Three tosses of 28 km have left 116 km of petrol.
  tab = open_game(short_tosses_until(1, 4))
  expect text_of(tab, "#petrol-left") == "116 km left"
  expect text_of(tab, "#map-hint").contains("up to 116 km out")
  tab.type("Release from", "Brickworks")
  expect text_of(tab, "#distance") == "44 km east" and tab.value("Release from") == "Brickworks"
  expect not tab.texts(css("option")).has("St Columba’s")
}

// The second toss of a game, after a first that went this far.
fn after_a_toss_of(kilometers: F64) -> Game { flown(Game(2), loft.moved(90.0, kilometers), :clear) }

test "the keyboard can move the pin when the van can't reach any named place" {
  tab = open_game(after_a_toss_of(140.0))
  expect text_of(tab, "#distance") == "20 km south"
  tab.focus("Release from")
  for key in ["end", "tab", "end"] { tab.press(key) }
  expect text_of(tab, "#distance") != "20 km south"
}

// Releases the birds, and then takes the move back so that another place can be tried.
fn try_release(tab: BrowserTab, game: Game) -> Point {
  tab.click("Release 6 birds")
  origin = saved_game(tab).last_launch?.origin else panic("nothing was released")
  put_game(tab, game)
  origin
}

test "wherever a click can start a toss, the panel's fields can too, however much petrol is left" {
  set_time_limit(120s)
  game = each(Game(2), after_a_toss_of(100.0), after_a_toss_of(140.0))
  tab = open_game(game)
  var rng = random.new(game.petrol)
  for _ in 0..4 {
    click_map(tab, Point(rng.float() * 200.0, rng.float() * 125.0))
    clicked = try_release(tab, game)
    click_map(tab, loft)
    tab.type("Direction", "{whole(loft.bearing_to(clicked)).floor_mod(360)}")
    tab.type("Distance", "{whole(clicked.distance_to(loft))}")

    // At the map's far corner, half a degree and half a kilometer come to 1.2 km.
    expect try_release(tab, game).distance_to(clicked) < 1.25
  }
}

test "the arrow keys move the pin a step at a time, and it stays on the map" {
  tab = open_game(Game(2))
  tab.type("Direction", "90")
  tab.press_in("Distance", "end")
  expect text_of(tab, "#distance") == "96 km east"
  for _ in 0..3 { tab.press("left") }
  tab.press_in("Direction", "right")
  expect tab.texts(css(".place-picker span"))[..2] == ["91°", "93 km"]
  tab.press("home")
  expect text_of(tab, "#distance") == "72 km north" and tab.value("Distance") == "72"
}

test "the map shows the weather that's chosen" {
  tab = open_game(Game(2))
  fields = Point(140.0, 110.0)
  expect overlay_or_air_at(tab, fields).a == 0
  tab.click("Overcast")
  expect overlay_or_air_at(tab, fields).a > 60
}

test "the rose's needle and each bird's card follow the pole" {
  tab = open_game(short_tosses_until(4, 1))
  expect tab.texts(css(".bird-card .compass-error")) == List.filled(6, "65° off")
  expect overlay_or_air_at(tab, Point(19.0, 101.0).moved(65.0, 3.0)) == violet
  expect overlay_or_air_at(tab, Point(19.0, 101.0).moved(-65.0, 3.0)) != violet
}

test "on race day the club has chosen the place and the weather" {
  tab = open_game(short_tosses_until(2, 5))
  expect text_of(tab, ".race-notice")
    == "Race from Eastmere 77 km east, overcast. Gold within 79 min, silver within 96."
  expect tab.count(css(".panel select")) == 0 and tab.count(css(".weather")) == 0
  click_map(tab, Point(74.0, 112.0))
  expect overlay_or_air_at(tab, Point(74.0, 110.0)) != crimson
}

test "a stray is shown where it spent the night, and the rest wheel round the loft" {
  game = flown(short_tosses_until(4, 1), Point(60.0, 110.0), :overcast)
  boarder =
    game.birds.first_where(bird => bird.whereabouts is :boarding(_)) else panic("no boarder")
  tab = open_game(game)
  expect overlay_or_air_at(tab, boarder.whereabouts.place()) == slate
  expect tab.count(css(".flock .orbit")) == game.birds.count(bird => bird.whereabouts == :home)
}

test "a bird's bar is divided as its trust is" {
  tab = open_game(Game(2))
  widths = tab.bounding_boxes(css(".bird-card .trust-bar span"))[..3].map(box => box.width)
  expect widths.map(width => (width / widths.sum() * 100.0).round()) == [25.0, 12.0, 63.0]
}

test "the map shades the country that the birds in the basket know" {
  game = flown(Game(2), Point(108.0, 120.0), :clear, basket: [1])
  tab = open_game(game)
  near_harrow_mill = Point(120.0, 116.0)
  shade = overlay_or_air_at(tab, near_harrow_mill)
  expect shade.a > 0 and shade.g > shade.r and overlay_or_air_at(tab, Point(140.0, 110.0)).a == 0
  tab.click("Basket Needle")
  expect overlay_or_air_at(tab, near_harrow_mill).a == 0
}

test "a bird that was taken out of the basket is still out after a reload" {
  tab = open_game(Game(2))
  tab.click("Basket Dandy")
  tab.reload()
  expect not tab.is_checked("Basket Dandy")
}
