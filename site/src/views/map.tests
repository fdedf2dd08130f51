import random
import test_tabs { BoundingBox, BrowserTab, css, wait }
import ../helpers/edits { with_strays_at }
import ../helpers/games { flight_of, flying_by_default, released, short_tosses_until }
import ../helpers/map {
  are_birds_clear, click_map, holds, is_in_county, is_named, overlay_or_air_at, type_sizes,
}
import ../helpers/page { open_game, put_game, text_of }
import ../helpers/panels { seek_minute }
import ../rules/game { Game }

with test_tabs

fn does_county_fill_the_map(tab: BrowserTab) -> Bool {
  (frame, land) = (tab.bounding_box(css(".zoomable-frame")), tab.bounding_box(css("#county")))
  holds(frame, land) and holds(land, frame)
}

// The county and all of a track are in the frame, and the track is painted where it should be.
fn is_in_view(tab: BrowserTab, track: [Point]) -> Bool {
  (frame, land) = (tab.bounding_box(css(".zoomable-frame")), tab.bounding_box(css("#county")))
  scale = land.width / 200.0
  dots = track.map(it => BoundingBox {
    x: land.x + it.x * scale,
    y: land.y + it.y * scale,
    width: 0.0,
    height: 0.0,
  })

  holds(frame, land)
    and dots.all(dot => holds(frame, dot))
    and track.chunks(30).all(part => overlay_or_air_at(tab, part[part.size / 2]).a == 255)
}

test "at dusk in race 4, the map holds the county and the whole trace of a bird that has left it" {
  set_time_limit(120s)
  game = flying_by_default(each(2, 3), 4, 5)
  stray = flight_of(game).journeys.first_where(it => {
    it.bird.whereabouts == :home and not is_in_county(it.outcome.place())
  }) else panic("no entrant left the county")

  tab = open_game(game)
  tab.click("Skip to the end")
  tab.click("Follow {stray.bird.name}")
  for width in [1280, 390] {
    tab.resize(width, 800)
    seek_minute(tab, 180)
    expect is_in_view(tab, stray.track(180.0)) and is_named(tab, stray.bird.name)
    expect tab.texts(css(".name-bird")).has(stray.bird.name)
    expect are_birds_clear(tab) and type_sizes(tab).all(size => size >= 10.0)
    seek_minute(tab, 0)
    expect does_county_fill_the_map(tab)
  }
}

// How many kilometers the scale bar spans on the county's land, over how many it says that it does.
fn scale_bar_ratio(tab: BrowserTab) -> F64 {
  said = text_of(tab, ".name-scale").cut(' ').0.to_float() else panic("no number")
  tab.bounding_box(css("#scale-bar")).width / tab.bounding_box(css("#county")).width * 200.0 / said
}

test "wherever the followed bird is, the map holds its trace so far, and the scale bar is true" {
  set_time_limit(180s)
  var rng = random.new(each(1, 2))
  tab = open_game(Game(2))
  for distance in [30.0, 90.0, 130.0, 400.0, 1000.0, 4800.0] {
    start = Point(104.0, 72.0).moved(rng.float() * 360.0, distance)
    planning = with_strays_at(short_tosses_until(5, 2), [start])
    tab.resize([320, 390, 1280][rng.below(3)], 800)
    put_game(tab, planning)
    expect does_county_fill_the_map(tab) and text_of(tab, ".name-scale") == "20 km"

    flying = released(planning, Point(60.0, 110.0), :overcast)
    needle = flight_of(flying).journeys[0]
    put_game(tab, flying)
    for minute in [1 + rng.below(needle.minutes() - 1), needle.minutes()] {
      seek_minute(tab, minute)
      track = needle.track(F64(minute))
      expect is_in_view(tab, track) and scale_bar_ratio(tab).is_near(1.0, 0.02)
      if track.all(is_in_county) { expect does_county_fill_the_map(tab) }
      expect are_birds_clear(tab) and text_of(tab, ".name-loft") == "Your loft"
    }
  }
}

test "on a map that has drawn back, a click on a trace or just beside it follows that bird" {
  game = flying_by_default(2, 4, 5)
  far_out =
    flight_of(game).journeys.sorted_by(it => -it.outcome.place().distance_to(Point(104.0, 72.0)))
  (followed, other) = (far_out[0], far_out[1])
  tab = open_game(game)
  tab.click("Skip to the end")
  step = other.steps.first_where(it => not is_in_county(it.place.moved(it.heading, -10.0)))
    else panic("it stayed near the county")
  for gap in [0.0, 7.0] {
    // Without a pause, the second click on the map would be half of a double click.
    wait(1s)
    tab.click("Follow {followed.bird.name}")
    expect not does_county_fill_the_map(tab)
    click_map(tab, step.place.moved(step.heading + 90.0, gap))
    expect tab.attribute("Follow {other.bird.name}", "aria-pressed") == "true"
    expect is_in_view(tab, other.track(180.0))
  }
}

test "the weather stops at the county's edge, and the next day's plan has the county alone" {
  planning = with_strays_at(short_tosses_until(2, 2), [Point(104.0, -300.0)])
  tab = open_game(released(planning, Point(60.0, 110.0), :overcast))
  tab.click("Skip to the end")
  expect tab.bounding_box(css("#air")) == tab.bounding_box(css("#county"))
  expect overlay_or_air_at(tab, Point(140.0, 110.0)).a > 60
    and overlay_or_air_at(tab, Point(-40.0, 70.0)).a == 0
  tab.click("Plan the next toss")
  expect does_county_fill_the_map(tab)
    and text_of(tab, ".name-bird").contains("Needle, off the map")
  tab.click("Last flight")
  expect not does_county_fill_the_map(tab)
}
