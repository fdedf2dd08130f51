// Turning the Direction slider, past the parts of the map where the edge is near.
import test_tabs { BrowserTab, css }
import ../helpers { open_game, saved_game, text_of }
import ../rules/game { Game }

with test_tabs

// Moves the pointer to the Direction slider's thumb, or along with it, until it's at a bearing.
fn slide_to(tab: BrowserTab, degrees: Int) {
  box = tab.bounding_box("Direction")
  tab.point_at("Direction", 8.0 + (box.width - 16.0) * F64(degrees) / 359.0, box.height / 2.0)
}

test "a drag of Direction through the south comes out in the east as long as it began" {
  tab = open_game(Game(2))
  tab.type("Release from", "Gannet Light")
  expect tab.texts(css(".place-picker span"))[..2] == ["300°", "91 km"]
  slide_to(tab, 300)
  tab.pointer_down()
  for degrees in [270, 225, 180] { slide_to(tab, degrees) }
  expect text_of(tab, "#distance") == "68 km south"
  if each(false, true) {
    tab.pointer_up()
    tab.pointer_down()
  }

  for degrees in [135, 90] { slide_to(tab, degrees) }
  tab.pointer_up()
  expect text_of(tab, "#distance") == "91 km east" and tab.value("Distance") == "91"
}

test "the petrol goes by where the pin really is" {
  (last, petrol) = each(("90", 109), ("180", 132))
  tab = open_game(Game(2))
  tab.type("Release from", "Gannet Light")
  for degrees in ["180", last] { tab.type("Direction", degrees) }
  tab.click("Release 6 birds")
  expect saved_game(tab).petrol == petrol
}

test "the keys keep the distance too, until Distance is moved" {
  tab = open_game(Game(2))
  tab.type("Direction", "90")
  tab.type("Distance", "96")
  tab.press_in("Direction", "home")
  expect text_of(tab, "#distance") == "72 km north"
  tab.type("Direction", "90")
  expect text_of(tab, "#distance") == "96 km east"
  tab.press_in("Direction", "home")
  tab.press_in("Distance", "left")
  tab.type("Direction", "90")
  expect text_of(tab, "#distance") == "71 km east"
}
