import json
import test_tabs { BrowserTab, css }
import ../helpers/games {
  flight_of, flown, flying_by_default, landed, released, short_tosses_until,
}
import ../helpers/map { click_map, overlay_or_air_at, violet }
import ../helpers/page { open_game, put_game, reload_with, text_of }
import ../helpers/panels { seek_minute }
import ../rules/county { loft }
import ../rules/game { Game }
import ../rules/geometry { Point, turn_between }

with test_tabs

fn line(tab: BrowserTab, cue: Cue) -> Text {
  tab.attribute(css(".line.cue-{cue.name}"), "d") else ""
}

test "over the moor under cloud, the report says why each cue is silent" {
  tab = open_game(released(Game(2), Point(149.0, 36.0), :overcast))
  seek_minute(tab, 2)
  expect tab.texts(css(".says"))
    == ["hidden by cloud", "none that it knows in sight", "drowned by ironstone"]
  expect tab.texts(css(".report .trust")) == ["25%", "12%", "63%"]
  expect Cue.all.all(cue => line(tab, cue) == "")
}

test "a swung compass points to the right of home in words, on the chart and on the map" {
  game = released(short_tosses_until(4, 1), Point(40.0, 125.0), :overcast)
  step = flight_of(game).journeys[1].steps[20]
  bearing = step.reading.advice.compass else panic("the compass was silent")
  error = whole(turn_between(step.place.bearing_to(loft), bearing))
  expect 55 <= error <= 75

  tab = open_game(game)
  seek_minute(tab, 20)
  tab.click("Follow Admiral")
  expect text_of(tab, ".cue-compass .says") == "{error}° right"
  expect line(tab, :compass).count("L") == 20 and not line(tab, :compass).has('-')
  expect line(tab, :sun) == ""
  expect overlay_or_air_at(tab, step.place.moved(bearing, 9.0)) == violet
}

test "after the flight, the report has the errors, the new trust and the new landmarks" {
  game = released(Game(2), Point(46.0, 117.0), :overcast)
  error = flight_of(game).journeys[0].errors().compass else 0
  expect error < 5
  tab = open_game(game)
  tab.click("Skip to the end")
  expect tab.texts(css(".says"))
    == ["silent all the way", "silent all the way", "{error}° off on average"]

  // The compass wins six points from each, but landmarks can spare only four.
  expect tab.texts(css(".report .trust")) == ["25 → 19%", "12 → 8%", "63 → 73%"]
  expect text_of(tab, ".report p") == "It now knows White Mill, Long Viaduct, Saltby Keep."
}

test "a click on a trace follows that bird" {
  game = released(short_tosses_until(4, 1), Point(60.0, 110.0), :overcast)
  farthest = flight_of(game).journeys.max_by(it => it.steps[40].place.distance_to(loft)) else return
  expect farthest.bird.name != "Needle"
  tab = open_game(game)
  tab.click("Skip to the end")
  click_map(tab, farthest.steps[20].place)
  expect tab.attribute("Follow {farthest.bird.name}", "aria-pressed") == "true"
}

test "a barb points where its cue said, even if the bird went another way" {
  // Marigold goes by the sun, and pays little heed to her compass.
  game = released(short_tosses_until(4, 1), Point(40.0, 125.0), :clear)
  steps = flight_of(game).journeys[2].steps
  barbed = [17, 24, 31, 38].map(minute => steps[minute])
  step = barbed.max_by(it => turn_between(it.heading, it.reading.advice.compass else 0.0).abs())
    else panic("no barbs")
  bearing = step.reading.advice.compass else panic("the compass was silent")
  expect turn_between(step.heading, bearing).abs() > 30.0

  tab = open_game(game)
  seek_minute(tab, 60)
  tab.click("Follow Marigold")
  expect overlay_or_air_at(tab, step.place.moved(bearing, 3.8)) == violet
}

test "a landmark speaks, and is shaded, only for the bird that has flown past it" {
  set_time_limit(120s)
  game = flown(Game(2), Point(108.0, 120.0), :clear, basket: [1])
  tab = open_game(released(game, Point(110.0, 118.0), :clear))
  seek_minute(tab, 1)
  near_harrow_mill = Point(100.0, 119.0)

  tab.click("Follow Needle")
  expect text_of(tab, ".cue-landmarks .says").ends_with(", by Harrow Mill")
  expect overlay_or_air_at(tab, near_harrow_mill).a > 0
  tab.click("Follow Tansy")
  expect text_of(tab, ".cue-landmarks .says") == "none that it knows in sight"
  expect overlay_or_air_at(tab, near_harrow_mill).a == 0
}

test "a compass that has swung west points to the left of home" {
  tab = open_game(released(short_tosses_until(4, 1, seed: 3), Point(40.0, 125.0), :overcast))
  seek_minute(tab, 20)
  tab.click("Follow Admiral")
  (degrees, side) = text_of(tab, ".cue-compass .says").cut_text("° ")
  expect side == "left" and 55 <= (degrees.to_int() else 0) <= 75
}

test "the report has the trust that the loft has, even in a game that was saved under the old rule" {
  game = landed(released(short_tosses_until(4, 1), Point(60.0, 110.0), :overcast))
  tab = open_game(game)
  expect tab.texts(css(".report .trust")) == ["21 → 20%", "6 → 20%", "73 → 60%"]

  // The silent sun used to take six of the points that the compass lost.
  old_trust = `{"sun":26,"landmarks":14,"compass":60}`
  reload_with(tab, json.encode(game).replace(json.encode(game.birds[0].trust), old_trust))
  expect tab.texts(css(".report .trust")) == ["21 → 26%", "6 → 14%", "73 → 60%"]
}

test "a stray is sent home after a race, and flies on after a toss" {
  tab = open_game(flying_by_default(2, 4, 5))
  tab.click("Skip to the end")
  for (list, name) in [("#flying", "Admiral"), ("#boarding", "Dandy")] {
    expect tab.texts(css("{list} strong")).has(name)
    tab.click("Follow {name}")
    expect text_of(tab, ".report p") == "It’s sent home for the winter."
  }

  put_game(tab, flying_by_default(2, 4, 4))
  tab.click("Skip to the end")
  tab.click("Follow Needle")
  expect text_of(tab, ".report p").starts_with("It will fly on at the next release")
}
