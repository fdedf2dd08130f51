import json
import test_tabs { BrowserTab, css, open_tab, role, wait }
import ../helpers/edits { without_log }
import ../helpers/games {
  after_waiting_for_strays, flown, flying_by_default, landed, played_by_default,
}
import ../helpers/map { air_at, overlay_or_air_at, violet }
import ../helpers/page { open_game, put_game, put_save, saved_game, saved_text, text_of }
import ../helpers/panels { logged }
import ../rules/county { Landmark }
import ../rules/game { Game, Plan }
import ../rules/geometry { Point }

with test_tabs

// Where the compass rose's needle is drawn, if it points this way.
fn needle_at(bearing: F64) -> Point { Point(19.0, 101.0).moved(bearing, 5.0) }

// The shading round a known landmark is green, and the field's lines are violet.
fn is_shaded(tab: BrowserTab, landmark: Landmark) -> Bool {
  color = overlay_or_air_at(tab, landmark.place().moved(250.0, 9.0))
  color.a > 0 and color.g > color.r
}

test "at the finale, the oldest flight has that day's trust, north and landmarks" {
  set_time_limit(120s)
  tab = open_game(played_by_default(6, 5))
  saved = saved_text(tab)
  expect is_shaded(tab, :pedlars_oak) and overlay_or_air_at(tab, needle_at(218.0)) == violet
  expect logged(tab) == 30
  tab.click("Season 1, toss 1")
  tab.click("Follow Admiral")
  expect text_of(tab, "#past-flight p") == "A past flight Season 1, toss 1. Pole steady."
  expect text_of(tab, ".heading > *") == "Toss 1 of 4 | 35 km south, clear"
  expect text_of(tab, "#home [aria-pressed=true] small") == "36 min"
  expect tab.texts(css(".says"))
    == ["62° off on average, misleading", "silent all the way", "4° off on average"]
  expect tab.texts(css(".report .trust")) == ["12 → 4%", "25 → 19%", "63 → 77%"]
  expect text_of(tab, ".birds tbody tr:nth-child(2) .cue b") == "7% | 88% | 5%"

  expect overlay_or_air_at(tab, needle_at(0.0)) == violet
    and overlay_or_air_at(tab, needle_at(218.0)) != violet
  expect not Landmark.all.any(landmark => landmark.x > 40.0 and is_shaded(tab, landmark))
  expect text_of(tab, "#season, #points") == "6 of 6 | 43"
  expect text_of(tab, "#pole").starts_with("Swung 218° east")

  tab.click("Replay")
  expect tab.count(css("#flying li")) == 6
  wait(6s)
  expect tab.count(css("#home li")) == 6
  tab.click("Back to today")
  expect tab.is_visible("Start a new loft") and saved_text(tab) == saved
}

test "the map follows from one past flight to another, even if both end at dusk" {
  set_time_limit(120s)
  tab = open_game(played_by_default(6, 5))
  for (flight, north, is_overcast) in [
    ("Season 4, toss 4", 95.0, false),
    ("Season 4, Saltby Sands race", 105.0, true),
    ("Season 6, Gannet Isle race", 218.0, true),
  ] {
    tab.click(flight)
    expect text_of(tab, "#clock") == "Dusk"
    expect tab.attribute(flight, "aria-current") == "true"
    expect air_at(tab, needle_at(north)) == violet
    expect (text_of(tab, ".cue-sun .says") == "silent all the way") == is_overcast
  }
}

test "no past flight can be opened while one is in the air" {
  tab = open_game(flying_by_default(2, 1, 3))
  expect logged(tab) == 2 and tab.count(css(".log button:disabled")) == 2
  tab.click("Skip to the end")
  expect tab.count(css(".log button:enabled")) == 3

  // Today's flight is still to be moved on from.
  saved = saved_text(tab)
  tab.click("Season 1, toss 1")
  expect text_of(tab, ".panel h2") == "Toss 1 of 4" and tab.is_visible(css("#past-flight"))
  tab.click("Back to today")
  expect text_of(tab, ".panel h2") == "Toss 3 of 4" and not tab.is_visible(css("#past-flight"))
  expect tab.count(css("#home li")) == 6 and tab.is_visible("Plan the next toss")
  expect saved_text(tab) == saved
}

test "a press or a reload returns to today's plan, as it was left" {
  set_time_limit(120s)
  tab = open_game(played_by_default(2, 1))
  tab.click("Overcast")
  tab.click("Basket Dandy")
  tab.type("Release from", "White Mill")
  planned = text_of(tab, ".panel")
  for way_back in ["Back to today", "Today", "a reload"] {
    tab.click("Season 1, toss 2")
    expect tab.texts(role(:tab)) == ["Today", "Last flight", "Older flight"]
    if way_back == "a reload" { tab.reload() } else { tab.click(way_back) }
    expect text_of(tab, ".panel") == planned and tab.is_visible("Release 5 birds")
    expect text_of(tab, ".weather [aria-pressed=true]") == "Overcast"
  }
}

test "a release in another tab closes the past flight, and isn't landed by it" {
  set_time_limit(120s)
  tab = open_game(played_by_default(1, 2))
  other = open_tab("/")
  other.set_frame_rate(2)
  tab.click("Season 1, toss 1")
  tab.click("Replay")
  wait(3s)
  other.click("Release 6 birds")
  wait(1s)
  expect text_of(tab, ".panel h2") == "Toss 3 of 4" and not tab.is_visible(css("#past-flight"))
  expect saved_game(tab).stage == :flying and logged(tab) == 2
}

test "the keyboard opens a flight, and the focus and the view go to it" {
  set_time_limit(120s)
  tab = open_game(played_by_default(2, 1))
  for width in [1366, 320] {
    tab.resize(width, 640)
    tab.press_in("Season 1, toss 1", "enter")
    wait(1s)
    expect tab.is_focused(css("#past-flight"))
    for part in ["#overlay", "#past-flight"] { expect -1.0 < tab.bounding_box(css(part)).y < 560.0 }
    expect not tab.overflows_horizontally(css("html, .panel, .panel [role=tablist]"))
    tab.press_in("Back to today", "enter")
    expect tab.is_focused("Release 6 birds")
  }
}

test "a flight that landed under the old rule keeps the trust that it gave, after later flights" {
  game = played_by_default(1, 1)
  old_trust = `{"sun":30,"landmarks":10,"compass":60}`
  tab = open_game(game)
  put_save(tab, json.encode(game).replace(json.encode(game.birds[0].trust), old_trust))
  tab.click("Release 6 birds")
  tab.click("Skip to the end")
  tab.click("Season 1, toss 1")
  expect tab.texts(css(".report .trust")) == ["25 → 30%", "12 → 10%", "63 → 60%"]
}

test "a new loft can be started while a past flight is open, and doesn't open its own" {
  tab = open_game(played_by_default(1, 2))
  tab.click("Season 1, toss 1")
  for step in ["New loft", "Start over", "Release 6 birds", "Skip to the end"] { tab.click(step) }
  expect tab.is_visible("Plan the next toss") and not tab.is_visible(css("#past-flight"))
}

fn basket(tab: BrowserTab) -> List<Text> { tab.texts(css(".bird-card:has(:checked) strong")) }

test "a toss is planned again within the van's reach, with those of its basket that are at home" {
  set_time_limit(120s)
  tab = open_game(played_by_default(6, 3))
  saved = saved_text(tab)
  expect text_of(tab, "#petrol-left") == "20 km left"
  expect tab.texts(css(".bird-card.away strong")) == ["Tansy", "Parson"]
  tab.click("Overcast")
  tab.click("Basket Needle")
  tab.click("Season 1, toss 1")
  tab.double_click("Plan this again")
  for _ in 0..2 {
    expect text_of(tab, ".panel h2") == "Toss 4 of 4" and tab.is_visible("Release 4 birds")
    expect (tab.value("Distance"), tab.value("Direction")) == ("20", "172")
    expect text_of(tab, ".weather [aria-pressed=true]") == "Clear"
    expect basket(tab) == ["Needle", "Admiral", "Marigold", "Dandy"]
    expect saved_text(tab) == saved
    tab.reload()
  }
}

test "planning a toss again leaves out its strays, those that sat it out and later chicks" {
  // Needle is a stray on this day, and Admiral stays at home.
  var game = played_by_default(4, 3, has_roof_rule: false)
  origin = Point(130.0, 90.0)
  game = flown(game, origin, :broken, basket: [3, 4, 5, 6])
  game = flown(game, origin, :clear, basket: [2])
  game.breed(1, 2)
  game.retire(3)
  game.open_season()

  tab = open_game(game)
  tab.click("Season 4, toss 4")
  expect tab.is_visible("Follow Needle")
  tab.press_in("Plan this again", "enter")
  expect basket(tab) == ["Dandy", "Tansy", "Parson"] and tab.is_focused(role(:tabpanel))
  tab.click("Release 3 birds")
  expect saved_game(tab).last_launch?.origin == origin
  expect saved_game(tab).last_launch?.weather == :broken
}

test "only a toss that had a basket can be planned again, and only while a toss is being planned" {
  set_time_limit(120s)
  var later = after_waiting_for_strays()
  later.move_on()
  later = flown(later, Point(0.0, 0.0), :clear, basket: [2])
  later.open_season()

  tab = open_game(Game(2))
  for (game, flight, is_offered) in [
    (later, "Season 4, toss 3", true),
    (later, "Season 4, toss 4", false),
    (later, "Season 1, Harrow Cross race", false),
    (landed(flying_by_default(2, 1, 2)), "Season 1, toss 1", false),
    (played_by_default(1, 4), "Season 1, toss 1", false),
    (played_by_default(1, 5), "Season 1, toss 1", false),
    (played_by_default(6, 5), "Season 1, toss 1", false),
  ] {
    put_game(tab, game)
    tab.click(flight)
    expect tab.is_visible(css("#past-flight")) and tab.is_visible("Plan this again") == is_offered
  }
}

test "an older save's last race still has a bird that it had since retired and forgotten" {
  var game = played_by_default(3, 5)
  game.retire(1)
  tab = open_game(Game(2))
  put_save(tab, without_log(game))
  tab.click("Season 3, Scarth Pass race")
  tab.click("Follow Needle")
  expect tab.count(css(".roll-call li")) == 6 and tab.count(css(".retired")) == 0
  expect tab.texts(css(".report .trust")) == ["6 → 12%", "12 → 10%", "82 → 78%"]
}
