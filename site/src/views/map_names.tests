import test_tabs { css }
import ../helpers { open_game, text_of }
import ../rules/county { Host, Landmark }
import ../rules/game { Game }

with test_tabs

test "on a large screen, every place is named, just under where it is" {
  tab = open_game(Game(2))
  tab.resize(1280, 800)
  expect tab.texts(css(".name-landmark")) == Landmark.all.map(it => Text(it.label))
  expect tab.texts(css(".name-host")) == Host.all.map(it => Text(it.label))
  expect text_of(tab, ".name-loft") == "Your loft" and text_of(tab, ".name-race") == "Harrow Cross"
  expect tab.count(css(".names text")) == 39

  land = tab.bounding_box(css("#county"))
  scale = land.width / 200.0
  for i, box in tab.bounding_boxes(css(".name-landmark")) {
    expect ((box.x + box.width / 2.0 - land.x) / scale).is_near(Landmark.all[i].x, 0.3)
    expect ((box.y + box.height / 2.0 - land.y) / scale).is_near(Landmark.all[i].y + 3.4, 0.3)
  }
}
