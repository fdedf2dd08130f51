import test_tabs { BrowserTab, TestColor, css, open_tab, wait }
import ../helpers/games { flight_of, flown, landed, released, short_tosses_until }
import ../helpers/map { overlay_or_air_at, violet }
import ../helpers/page { open_game, saved_game, saved_text, text_of }
import ../helpers/panels { listed, seek_minute }
import ../rules/county { loft }
import ../rules/game { Game, Plan }
import ../rules/geometry { Point }
import ../rules/journey { Journey }
import ../rules/sky { Weather }

with test_tabs

test "the birds in the basket are each listed once, all through their flight" {
  set_time_limit(120s)
  tab = open_game(Game(2))
  tab.click("Basket Admiral")
  tab.click("Basket Tansy")
  tab.click("Release 4 birds")
  expect listed(tab, "#flying") == ["Needle", "Marigold", "Dandy", "Parson"]
  always(
    () => listed(tab, ".roll-call").sorted() == ["Dandy", "Marigold", "Needle", "Parson"],
    () => wait(8s),
  )
  expect listed(tab, "#home").size == 4
  expect text_of(tab, "h3 .count") == "4 | 0 | 0"
  tab.click("Plan the next toss")
  expect text_of(tab, ".panel h2") == "Toss 2 of 4"
    and text_of(tab, "#petrol-left") == "165 km left"
}

test "a toss is flown from the place, in the weather and by the birds that the player picked" {
  set_time_limit(120s)
  weather = each(Weather.clear, :broken, :overcast)
  tab = open_game(Game(2))
  tab.click("Overcast")
  tab.click(weather.label)
  tab.type("Release from", "Mere Castle")
  tab.click("Basket Needle")
  tab.click("Release 5 birds")
  tab.click("Skip to the end")

  flight = flight_of(saved_game(tab))
  expect flight.launch.weather == weather and flight.launch.origin == Point(169.0, 81.0)
  expect flight.journeys.map(it => it.bird.id) == [2, 3, 4, 5, 6]
  expect text_of(tab, ".heading p") == "66 km east, {weather.label.lower_ascii()}"

  // Admiral's report is of the flight that was shown, and the saved game has the one that counted.
  expect (text_of(tab, ".cue-sun .says") == "silent all the way") == (weather == :overcast)
  expect saved_game(tab).birds[1..] == flight.journeys.map(it => it.bird_after())
}

test "a race is flown in the club's weather, whatever the player picked for the last toss" {
  set_time_limit(120s)
  tab = open_game(short_tosses_until(1, 4))
  tab.click("Overcast")
  for step in ["Release 6 birds", "Skip to the end", "On to race day", "Race 6 birds"] {
    tab.click(step)
  }

  expect saved_game(tab).last_launch?.weather == :clear
  expect text_of(tab, ".heading p") == "59 km south, clear"
}

test "after a bad day, each bird is under the heading for where it ended up" {
  game = released(short_tosses_until(4, 1), Point(60.0, 110.0), :overcast)
  journeys = flight_of(game).journeys
  tab = open_game(game)
  tab.click("Skip to the end")
  boarders = journeys.filter(it => it.outcome is :boarding(_)).map(it => it.bird.name)
  fliers = journeys.filter(it => it.outcome is :flying(_)).map(it => it.bird.name)
  expect boarders.size > 0 and fliers.size > 0
  expect listed(tab, "#boarding") == boarders and listed(tab, "#flying") == fliers
  expect listed(tab, "#home").size == 6 - boarders.size - fliers.size
  expect text_of(tab, "#clock") == "Dusk"

  // Those that are still flying are listed where they'll start from tomorrow.
  ends = saved_game(tab).birds
    .filter(it => it.whereabouts is :flying(_))
    .map(it => it.whereabouts.place())
  expect tab.texts(css("#flying small"))
    == ends.map(it => "{it.distance_to(loft).to_fixed(0)} km out")

  // The strays can't be basketed, but they're in the next day's roll call.
  tab.click("Plan the next toss")
  expect tab.is_disabled("Basket {boarders[0]}") and tab.is_disabled("Basket {fliers[0]}")
  tab.click(css("#next-step"))
  expect listed(tab, "#flying").size == 6
}

test "a bird that comes down in the very last minute isn't left among those still flying" {
  game = short_tosses_until(4, 1)
  tosses = List.filled_by(60, i => released(game, Point(40.0 + F64(i), 115.0), :overcast))
  toss = tosses.first_where(it => flight_of(it).journeys.any(lands_at_dusk))
    else panic("no bird lands at dusk")
  late = flight_of(toss).journeys.first_where(lands_at_dusk)?.bird.name else ""

  tab = open_game(toss)
  seek_minute(tab, 179)
  expect listed(tab, "#flying").has(late)
  tab.click("Skip to the end")
  expect not listed(tab, "#flying").has(late)
  expect listed(tab, ".roll-call").count(name => name == late) == 1
}

fn lands_at_dusk(journey: Journey) -> Bool {
  journey.minutes() == 180 and journey.outcome is not :flying(_) and journey.saw_roof_from is none
}

test "a trace has the color of the leading cue, and goes only as far as the clock" {
  game = released(Game(2), Point(160.0, 110.0), :overcast)
  needle = flight_of(game).journeys[0]
  tab = open_game(game)
  seek_minute(tab, 40)
  expect overlay_or_air_at(tab, needle.steps[22].place) == violet
  expect overlay_or_air_at(tab, needle.steps[55].place) != violet
}

test "a flight can be paused and replayed, and counts only once" {
  set_time_limit(120s)
  tab = open_game(Game(2))
  tab.click("Release 6 birds")
  wait(2s)
  tab.click("Pause")
  paused_at = text_of(tab, "#clock")
  wait(2s)
  expect text_of(tab, "#clock") == paused_at and paused_at != "0 min"
  tab.click("Skip to the end")
  saved = saved_text(tab)
  tab.click("Replay")
  expect listed(tab, "#flying").size == 6
  wait(10s)
  expect listed(tab, "#home").size == 6 and saved_text(tab) == saved
}

test "a reload in mid-air flies the same flight again" {
  game = released(Game(2), Point(160.0, 110.0), :clear)
  tab = open_game(game)
  wait(1s)
  tab.reload()
  tab.click("Skip to the end")
  times = flight_of(game).journeys.map(it => it.minutes()).sorted().map(it => "{it} min")
  expect tab.texts(css("#home small")) == times
}

test "an empty basket can't be released, and a double click takes just one step" {
  tab = open_game(Game(2))
  for bird in Game(2).birds { tab.click("Basket {bird.name}") }
  expect tab.is_disabled("Put a bird in the basket")
  tab.click("Basket Dandy")
  tab.double_click("Release 1 bird")
  tab.click("Skip to the end")
  tab.double_click("Plan the next toss")
  expect tab.is_visible("Release 1 bird")
}

test "a bird that sat out the last toss is back in the basket for the race" {
  tab = open_game(short_tosses_until(1, 4))
  tab.click("Basket Dandy")
  tab.click("Release 5 birds")
  tab.click("Skip to the end")
  tab.click("On to race day")
  expect tab.is_visible("Race 6 birds")
}

test "two tabs that watch the same flight land it once" {
  set_time_limit(120s)
  tab = open_game(Game(2))
  other = open_tab("/")
  other.set_frame_rate(2)
  tab.click("Release 6 birds")
  wait(10s)
  expect other.is_visible("Plan the next toss")

  expected = landed(released(Game(2), loft.toward(Point(112.0, 130.0), 0.6), :clear))
  expect saved_game(tab).birds == expected.birds
}

test "someone who prefers no motion gets the finished traces at once" {
  tab = open_game(Game(2))
  tab.set_reduced_motion(true)
  tab.click("Release 6 birds")
  expect listed(tab, "#home").size == 6
}

test "waiting for strays costs no petrol, and they're marked as strays when they come in" {
  game = flown(short_tosses_until(4, 1), Point(60.0, 110.0), :overcast)
  tab = open_game(game)
  for bird in game.birds {
    if bird.whereabouts == :home { tab.click("Basket {bird.name}") }
  }

  tab.click("Wait for the strays")
  expect listed(tab, "#flying")
    == game.birds.filter(it => it.whereabouts != :home).map(it => it.name)
  tab.click("Skip to the end")
  notes = tab.texts(css("#home small"))
  expect notes.size > 0 and notes.all(note => note == "Stray, back")
  tab.click("Plan the next toss")

  // The first toss was 58 km out.
  expect text_of(tab, "#petrol-left") == "142 km left"
}

test "a trace changes color where the bird runs out of cues, and the roll call has its distance" {
  set_time_limit(120s)

  // Needle sets off over the moor with nothing to go by, and picks up its compass at the edge.
  game = released(Game(2), Point(149.0, 36.0), :overcast)
  steps = flight_of(game).journeys[0].steps
  tab = open_game(game)
  seek_minute(tab, 50)
  expect overlay_or_air_at(tab, steps[8].place) == TestColor { r: 123, g: 123, b: 128, a: 255 }
  expect overlay_or_air_at(tab, steps[30].place) == violet

  (east, south) = (steps[50].place.x - 104.0, steps[50].place.y - 72.0)
  expect tab.texts(css("#flying small"))[0] == "{east.hypot(south).to_fixed(0)} km out"
}

test "the clouds are drawn over just the places where the sun is hidden, as they drift" {
  set_time_limit(120s)
  game = released(Game(2), Point(10.0, 135.0), :broken)
  sky = flight_of(game).launch.conditions().sky
  tab = open_game(game)
  seek_minute(tab, 100)

  // A cloud's rim is puffy, so only places that are well inside or well outside are compared.
  var compared = 0
  for x in 110..196 by 3 {
    place = Point(F64(x), 12.0)
    shade = [0.0, 90.0, 180.0, 270.0].count(way => not sky.shows_sun(place.moved(way, 3.0), 100))
    if shade != 0 and shade != 4 { continue }

    // The field's arrows are as opaque as a cloud, but they have little green in them.
    color = overlay_or_air_at(tab, place)
    expect (color.a > 60 and color.g > 120) == (shade == 4)
    if sky.shows_sun(place, 0) != sky.shows_sun(place, 100) { compared += 1 }
  }

  expect compared > 0
}

test "a flight is drawn under the sky that it was flown in, even after a reload" {
  weather = each(Weather.clear, :overcast)
  tab = open_game(released(Game(2), Point(60.0, 110.0), weather))
  expect (overlay_or_air_at(tab, Point(140.0, 110.0)).a > 60) == (weather == :overcast)
}
