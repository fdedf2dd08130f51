import random { Rng }
import test_tabs { BoundingBox, BrowserTab, css }
import ../helpers/edits { with_strays_at }
import ../helpers/games { flight_of, flying_by_default, landed, released, short_tosses_until }
import ../helpers/map { are_birds_clear, boxes_of, holds, is_named, type_sizes }
import ../helpers/page { open_game, put_game, text_of }
import ../helpers/panels { seek_minute }
import ../rules/calendar { Season }
import ../rules/county { Host, Landmark }
import ../rules/game { Game }
import ../rules/geometry { Point }
import ../rules/races { race_of }

with test_tabs

test "on a large screen, every place is named, just under where it is" {
  tab = open_game(Game(2))
  tab.resize(1280, 800)
  expect tab.texts(css(".name-landmark")) == Landmark.all.map(it => Text(it.label))
  expect tab.texts(css(".name-host")) == Host.all.map(it => Text(it.label))
  expect text_of(tab, ".name-loft") == "Your loft" and text_of(tab, ".name-race") == "Harrow Cross"
  expect tab.count(css(".names text")) == 39

  land = tab.bounding_box(css("#county"))
  scale = land.width / 200.0
  for i, box in tab.bounding_boxes(css(".name-landmark")) {
    expect ((box.x + box.width / 2.0 - land.x) / scale).is_near(Landmark.all[i].x, 0.3)
    expect ((box.y + box.height / 2.0 - land.y) / scale).is_near(Landmark.all[i].y + 3.4, 0.3)
  }
}

test "on a large screen, no race's name crowds out another" {
  tab = open_game(Game(2))
  tab.resize(1280, 800)
  for season in 2..=6 {
    put_game(tab, short_tosses_until(season, 1))
    expect text_of(tab, ".name-race") == race_of(season).label
      and tab.count(css(".names text")) == 39
  }
}

test "at dusk in race 4, the birds' names keep clear of the scale bar and the zoom buttons" {
  tab = open_game(flying_by_default(2, 4, 5))
  tab.click("Skip to the end")
  for width in [1280, 390] {
    tab.resize(width, 800)
    expect tab.count(css(".name-bird")) >= 3 and are_birds_clear(tab)
  }
}

// Picks a screen, and a part of the map to look at.
fn look_anywhere(tab: BrowserTab, edit rng: Rng) {
  tab.resize([320, 390, 861, 1280, 1920][rng.below(5)], 600 + rng.below(500))
  tab.press_in(css(".zoomable-frame"), "0")
  for _ in 0..rng.below(3) * rng.below(3) { tab.press("+") }
  key = ["left", "right", "up", "down"][rng.below(4)]
  for _ in 0..rng.below(4) { tab.press(key) }
}

// All the birds are out, near one of the places where names have least room.
fn with_crowded_strays(game: Game, edit rng: Rng) -> Game {
  crowded = [Point(16.0, 136.0), Point(188.0, 136.0), Point(104.0, 80.0), Point(200.0, 0.0)]
  middle = crowded[rng.below(4)]
  with_strays_at(game, game.birds.map(_ => middle.moved(rng.float() * 360.0, rng.float() * 14.0)))
}

test "on any screen and at any zoom, birds' names are clear, and the followed bird is named" {
  set_time_limit(180s)
  var rng = random.new(each(1, 2))
  tab = open_game(Game(2))
  for _ in 0..8 {
    planning = with_crowded_strays(short_tosses_until(5, 2), edit rng)
    put_game(tab, planning)
    look_anywhere(tab, edit rng)
    expect are_birds_clear(tab)

    flying = released(planning, Point(60.0, 110.0), :overcast)
    journey =
      flight_of(flying).journeys.filter(it => it.minutes() > 0).last() else panic("no flier")
    put_game(tab, flying)
    tab.click("Follow {journey.bird.name}")
    for minute in [0, rng.below(journey.minutes())] {
      seek_minute(tab, minute)
      expect are_birds_clear(tab) and is_named(tab, journey.bird.name)
    }
  }
}

test "on a phone, no name is under 10 pixels, and those that don't fit come as the map is zoomed" {
  tab = open_game(Game(2))
  tab.resize(390, 800)
  expect type_sizes(tab).all(size => size >= 10.0)
  expect text_of(tab, ".name-loft") == "Your loft" and text_of(tab, ".name-race") == "Harrow Cross"
  expect 8 <= tab.count(css(".name-landmark")) < 24
  tab.click("Zoom in")
  tab.click("Zoom in")
  expect tab.count(css(".name-landmark")) == 24 and type_sizes(tab).all(size => size >= 10.0)
}

test "on any screen and at any zoom, names are legible and apart, and the two that matter are there" {
  set_time_limit(180s)
  season = each(1..=6)
  var rng = random.new(season)
  planning = with_crowded_strays(short_tosses_until(season, 5), edit rng)
  tab = open_game(planning)
  for game in [planning, released(planning, Point(0.0, 0.0), :clear)] {
    put_game(tab, game)
    for is_smallest in [true, false] {
      look_anywhere(tab, edit rng)
      if is_smallest {
        tab.resize(320, 600)
        tab.press("0")
      }

      expect type_sizes(tab).all(size => size >= 10.0)
      expect text_of(tab, ".name-loft") == "Your loft"
      expect text_of(tab, ".name-race") == race_of(Season(season)).label
      sheet = tab.bounding_box(css("#overlay"))
      var taken = boxes_of(tab, "#scale-bar, .zoomable button")
      for box in boxes_of(tab, ".names text") {
        expect holds(sheet, box) and not taken.any(it => it.overlaps(box))
        taken.push(box)
      }
    }
  }
}

test "a stray that's behind the scale bar or the buttons is named just above them" {
  tab = open_game(Game(2))
  tab.resize(390, 800)
  for x in [16.0, 180.0] {
    put_game(tab, with_strays_at(short_tosses_until(2, 2), [Point(x, 200.0)]))
    expect text_of(tab, ".name-bird") == "Needle, off the map" and are_birds_clear(tab)
  }
}

test "in race 4, the race point's name is written over the traces that cross it" {
  tab = open_game(flying_by_default(2, 4, 5))
  tab.click("Skip to the end")
  expect text_of(tab, "#overlay ~ .names .name-race") == "Saltby Sands"
  expect tab.count(css(".name-race")) == 1
}

test "zoomed in on somewhere else, only the followed bird is named, as out of view" {
  tab = open_game(landed(flying_by_default(2, 4, 5)))
  for step in ["Follow Needle", "Zoom in", "Zoom in"] { tab.click(step) }
  expect text_of(tab, ".name-bird") == "Needle, out of view"
}
