import test_tabs { BoundingBox, BrowserTab, css }
import ../helpers { open_game, text_of }
import ../rules/county { Host, Landmark }
import ../rules/game { Game, flying_by_default }

with test_tabs

test "on a large screen, every place is named, just under where it is" {
  tab = open_game(Game(2))
  tab.resize(1280, 800)
  expect tab.texts(css(".name-landmark")) == Landmark.all.map(it => Text(it.label))
  expect tab.texts(css(".name-host")) == Host.all.map(it => Text(it.label))
  expect text_of(tab, ".name-loft") == "Your loft" and text_of(tab, ".name-race") == "Harrow Cross"
  expect tab.count(css(".names text")) == 39

  land = tab.bounding_box(css("#county"))
  scale = land.width / 200.0
  for i, box in tab.bounding_boxes(css(".name-landmark")) {
    expect ((box.x + box.width / 2.0 - land.x) / scale).is_near(Landmark.all[i].x, 0.3)
    expect ((box.y + box.height / 2.0 - land.y) / scale).is_near(Landmark.all[i].y + 3.4, 0.3)
  }
}

fn boxes_of(tab: BrowserTab, selector: Str) -> List<BoundingBox> {
  if tab.count(css(selector)) == 0 { [] } else { tab.bounding_boxes(css(selector)) }
}

// No bird's name touches another, the scale bar or the zoom buttons.
pub fn are_birds_clear(tab: BrowserTab) -> Bool {
  var taken = boxes_of(tab, "#scale-bar, .name-scale, .zoomable button")
  for box in boxes_of(tab, ".name-bird") {
    if taken.any(other => other.overlaps(box)) { return false }
    taken.push(box)
  }

  true
}

test "at dusk in race 4, the birds' names keep clear of the scale bar and the zoom buttons" {
  tab = open_game(flying_by_default(2, 4, 5))
  tab.click("Skip to the end")
  for width in [1280, 390] {
    tab.resize(width, 800)
    expect tab.count(css(".name-bird")) >= 3 and are_birds_clear(tab)
  }
}
