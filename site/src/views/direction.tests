// Turning the Direction slider, past the parts of the map where the edge is near.
import random { Rng }
import test_tabs { BrowserTab, css, open_tab, wait }
import ../helpers/games { flown }
import ../helpers/map { click_map, point_at_map }
import ../helpers/page { open_game, saved_game, text_of }
import ../rules/county { Landmark, distance_to_edge, loft }
import ../rules/game { Game }
import ../rules/geometry { Point, whole }

with test_tabs

// Moves the pointer to the Direction slider's thumb, or along with it, until it's at a bearing.
fn slide_to(tab: BrowserTab, degrees: Int) {
  box = tab.bounding_box("Direction")
  tab.point_at("Direction", 8.0 + (box.width - 16.0) * F64(degrees) / 359.0, box.height / 2.0)
}

test "a drag of Direction through the south comes out in the east as long as it began" {
  tab = open_game(Game(2))
  tab.type("Release from", "Gannet Light")
  expect tab.texts(css(".place-picker span"))[..2] == ["300°", "91 km"]
  slide_to(tab, 300)
  tab.pointer_down()
  for degrees in [270, 225, 180] { slide_to(tab, degrees) }
  expect text_of(tab, "#distance") == "68 km south"
  if each(false, true) {
    tab.pointer_up()
    tab.pointer_down()
  }

  for degrees in [135, 90] { slide_to(tab, degrees) }
  tab.pointer_up()
  expect text_of(tab, "#distance") == "91 km east" and tab.value("Distance") == "91"
}

test "the petrol goes by where the pin really is" {
  (last, petrol) = each(("90", 109), ("180", 132))
  tab = open_game(Game(2))
  tab.type("Release from", "Gannet Light")
  for degrees in ["180", last] { tab.type("Direction", degrees) }
  tab.click("Release 6 birds")
  expect saved_game(tab).petrol == petrol
}

test "the keys keep the distance too, until Distance is moved" {
  tab = open_game(Game(2))
  tab.type("Direction", "90")
  tab.type("Distance", "96")
  tab.press_in("Direction", "home")
  expect text_of(tab, "#distance") == "72 km north"
  tab.type("Direction", "90")
  expect text_of(tab, "#distance") == "96 km east"
  tab.press_in("Direction", "home")
  tab.press_in("Distance", "left")
  tab.type("Direction", "90")
  expect text_of(tab, "#distance") == "71 km east"
}

// Each of the panel's three figures for the toss's length, if they agree.
fn length_shown(tab: BrowserTab) -> Text {
  length = tab.value("Distance")
  expect text_of(tab, "#distance").starts_with("{length} km")
  expect tab.texts(css(".place-picker span"))[1] == "{length} km"
  length
}

type Way = map | name | slider | plan_again | other_tab

// Chooses a distance in one of the ways that a player can, and returns it.
fn choose(tab: BrowserTab, way: Way, edit rng: Rng) -> F64 {
  match way {
    :map => {
      // That's a whole number of kilometers, so a pixel either way makes no difference.
      distance = F64(70 + rng.below(25))
      click_map(tab, loft.moved(250.0 + rng.float() * 40.0, distance))
      distance
    }
    :name => {
      place = [Landmark.gannet_light, :fen_pump, :brickworks][rng.below(3)]
      tab.type("Release from", place.label)
      place.place().distance_to(loft)
    }
    :slider => {
      // It's moved away and back, so it may end just where the pin had stopped.
      distance = length_shown(tab).to_int() else panic("no length")
      for it in [distance - 1, distance] { tab.type("Distance", "{it}") }
      F64(distance)
    }
    :plan_again => {
      for step in ["Season 1, toss 1", "Plan this again"] { tab.click(step) }
      68.0
    }
    :other_tab => {
      other = open_tab("/")
      other.type("Release from", "Hermit’s Oak")
      other.close()
      Landmark.hermits_oak.place().distance_to(loft)
    }
  }
}

test "however it turns, a toss is as long as was last chosen, if the map and the petrol allow" {
  set_time_limit(120s)

  // The first toss went to the map's southern edge, and has left the van a reach of 92 km.
  var game = flown(Game(2), loft.moved(180.0, 68.0), :clear)
  tab = open_game(game)
  var rng = random.new(1)
  for way in Way.all {
    tab.type("Release from", "Gannet Light")
    tab.type("Direction", "180")
    chosen = choose(tab, way, edit rng)
    for degrees in [rng.below(360), 180, rng.below(360), 0, 270] {
      tab.type("Direction", "{degrees}")
      expect length_shown(tab) == "{whole(min(min(chosen, 92.0), distance_to_edge(F64(degrees))))}"
    }
  }
}

// The slider has only whole degrees, and half of one can move the edge by a kilometer.
test "turning away and back leaves a toss as long as it was, even at the map's very edge" {
  set_time_limit(120s)
  tab = open_game(Game(2))
  var rng = random.new(1)
  for _ in 0..12 {
    click_map(tab, Point(5.0 + rng.float() * 40.0, [0.3, 139.7][rng.below(2)]))
    (degrees, length) = (tab.value("Direction"), length_shown(tab))
    for it in ["{rng.below(360)}", "180", degrees] { tab.type("Direction", it) }
    expect length_shown(tab) == length
    wait(1s)
  }
}

test "a double click that zooms the map doesn't choose a distance" {
  tab = open_game(Game(2))
  tab.type("Release from", "Gannet Light")
  tab.type("Direction", "180")
  point_at_map(tab, Point(63.0, 49.0))
  tab.double_click(css("#overlay"))
  wait(1s)
  expect text_of(tab, "#distance") == "68 km south"
  tab.type("Direction", "90")
  expect text_of(tab, "#distance") == "91 km east"
}

test "a turn keeps the distance through a change of weather or basket, but not through a reload" {
  tab = open_game(Game(2))
  tab.type("Release from", "Gannet Light")
  tab.type("Direction", "180")
  expect text_of(tab, "#place :checked") == "The red pin"
  tab.type("Direction", "300")
  expect text_of(tab, "#place :checked") == "Gannet Light"

  tab.type("Direction", "180")
  for step in ["Overcast", "Basket Dandy"] { tab.click(step) }
  tab.type("Direction", "90")
  expect text_of(tab, "#distance") == "91 km east"

  tab.type("Direction", "180")
  tab.reload()
  tab.type("Direction", "90")
  expect text_of(tab, "#distance") == "68 km east"
}
