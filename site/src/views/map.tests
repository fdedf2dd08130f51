import test_tabs { BoundingBox, BrowserTab, css }
import ../helpers { open_game, overlay_at }
import ../rules/game { flying_by_default }
import ./flight_panel { flight_of }
import ./map_names { are_birds_clear, holds, is_named, type_sizes }

with test_tabs

const slider = "Minutes since the release"

fn is_in_county(place: Point) -> Bool { 0.0 <= place.x <= 200.0 and 0.0 <= place.y <= 140.0 }

fn does_county_fill_the_map(tab: BrowserTab) -> Bool {
  (frame, land) = (tab.bounding_box(css(".zoomable-frame")), tab.bounding_box(css("#county")))
  holds(frame, land) and holds(land, frame)
}

// The county and all of a track are in the frame, and the track is painted where it should be.
fn is_in_view(tab: BrowserTab, track: [Point]) -> Bool {
  (frame, land) = (tab.bounding_box(css(".zoomable-frame")), tab.bounding_box(css("#county")))
  scale = land.width / 200.0
  dots = track.map(it => BoundingBox {
    x: land.x + it.x * scale,
    y: land.y + it.y * scale,
    width: 0.0,
    height: 0.0,
  })

  holds(frame, land)
    and dots.all(dot => holds(frame, dot))
    and track.chunks(30).all(part => overlay_at(tab, part[part.size / 2]).a == 255)
}

test "at dusk in race 4, the map holds the county and the whole trace of a bird that has left it" {
  set_time_limit(120s)
  game = flying_by_default(each(2, 3), 4, 5)
  stray = flight_of(game).journeys.first_where(it => {
    it.bird.whereabouts == :home and not is_in_county(it.outcome.place())
  }) else panic("no entrant left the county")

  tab = open_game(game)
  tab.click("Skip to the end")
  tab.click("Follow {stray.bird.name}")
  for width in [1280, 390] {
    tab.resize(width, 800)
    tab.type(slider, "180")
    expect is_in_view(tab, stray.track(180.0)) and is_named(tab, stray.bird.name)
    expect tab.texts(css(".name-bird")).has(stray.bird.name)
    expect are_birds_clear(tab) and type_sizes(tab).all(size => size >= 9.0)
    tab.type(slider, "0")
    expect does_county_fill_the_map(tab)
  }
}
