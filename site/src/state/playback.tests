import test_tabs { BrowserTab, css }
import ../helpers/edits { with_birds }
import ../helpers/games { flight_of, released, short_tosses_until }
import ../helpers/page { open_game, put_game, saved_game, text_of }
import ../helpers/panels { minute_slider, seek_minute }
import ../rules/bird { Bird }
import ../rules/county { Landmark, loft }
import ../rules/game { Game }
import ../rules/geometry { Point }
import ../rules/trust { Cue }

with test_tabs

fn slider_shown(tab: BrowserTab) -> Text {
  "{tab.value(minute_slider)} of {tab.attribute(minute_slider, "max") else "?"}"
}

// How far across the chart the compass's line ends, out of 300.
fn line_end(tab: BrowserTab) -> Text {
  path = tab.attribute(css(".line.cue-compass"), "d") else ""
  (path.cut_last('L').1 else "").cut(' ').0
}

fn short_flight() -> Game { released(Game(2), Point(104.0, 110.0), :clear) }

fn long_flight() -> Game {
  released(short_tosses_until(4, 1), Point(60.0, 110.0), :overcast)
}

test "at minute 10, a short flight has the same slider and chart as one that lasts until dusk" {
  expect flight_of(short_flight()).minutes() < 60 and flight_of(long_flight()).minutes() == 180
  tab = open_game(each(short_flight(), long_flight()))
  seek_minute(tab, 10)
  expect slider_shown(tab) == "10 of 180" and line_end(tab) == "16.7"
}

test "a slider that's moved past the end lands the flight, and then spans just its length" {
  short = flight_of(short_flight())
  tab = open_game(short_flight())
  seek_minute(tab, 100)
  expect saved_game(tab).stage == :landed
  expect slider_shown(tab) == "{short.minutes()} of {short.minutes()}"

  // From then on, the chart spans just the bird's own journey.
  seek_minute(tab, 10)
  expect slider_shown(tab) == "10 of {short.minutes()}"
  expect line_end(tab) == (3000.0 / F64(short.journeys[0].minutes())).to_fixed(1)
}

test "a real drag past the end stays at the end, by mouse or by touch" {
  is_by_touch = each(false, true)
  tab = open_game(short_flight(), has_touch_screen: is_by_touch)
  seek_minute(tab, 10)
  box = tab.bounding_box(minute_slider)
  (start, y) = (box.width / 18.0 + 8.0, box.height / 2.0)
  if is_by_touch {
    tab.finger_down(minute_slider, start, y)
    for share in [0.2, 0.4, 0.55] { tab.finger_move(minute_slider, box.width * share, y) }
    tab.finger_up()
  } else {
    tab.point_at(minute_slider, start, y)
    tab.pointer_down()
    for share in [0.2, 0.4, 0.55] { tab.point_at(minute_slider, box.width * share, y) }
    tab.pointer_up()
  }

  expect saved_game(tab).stage == :landed and slider_shown(tab) == "47 of 47"
}

test "the chart's height fits the errors so far, and the whole journey's once it has been seen" {
  // Needle's first cues point within 45° of home, and later ones don't.
  flights = List.filled_by(
    24,
    i => released(short_tosses_until(2, 4), loft.moved(F64(i) * 15.0, 70.0), :overcast),
  )
  game = flights.first_where(it => {
    errors = flight_of(it).journeys[0].steps.map(step => Cue.all.filter_map(cue => step.error(cue)))
    errors[..6].all(all => all.all(e => e.abs() <= 45.0))
      and errors.any(all => all.any(e => e.abs() > 45.0))
  }) else panic("no errors grew")

  tab = open_game(game)
  seek_minute(tab, 5)
  expect tab.texts(css(".cue-chart text"))[0] == "45° left"
  tab.click("Skip to the end")
  seek_minute(tab, 5)
  expect tab.texts(css(".cue-chart text"))[0] != "45° left"
}

test "a new flight isn't shown, even for a frame, at the minute where the last one ended" {
  tab = open_game(short_tosses_until(1, 2))
  always(() => ["", "0 min"].has(text_of(tab, "#clock")), () => tab.click("Release 6 birds"))
  expect slider_shown(tab) == "0 of 180"
}

// Tansy is tossed alone, and knows just these landmarks.
fn tansy_knowing(known: List<Landmark>, origin: Point) -> Game {
  before = short_tosses_until(5, 1)
  taught = before.birds.map(bird => Bird { ..bird, known })
  released(with_birds(before, taught), origin, :broken, basket: [5])
}

// The page's words, and the sizes of all that's scaled.
fn all_shown(tab: BrowserTab) -> List<Text> {
  lines =
    ["sun", "landmarks", "compass"].map(cue => tab.attribute(css(".line.cue-{cue}"), "d") else "")
  boxes = tab.bounding_boxes(css("#map canvas")).map(it => "{it.x} {it.y} {it.width}")
  [tab.screen(), slider_shown(tab), text_of(tab, "svg text")] + lines + boxes
}

test "two flights that begin alike look alike until they part, however each will end" {
  set_time_limit(120s)
  var pairs = List<(Game, Game, Int)>()
  for way in 0..360 by 15 {
    origin = loft.moved(F64(way), 60.0)
    unseen = Landmark.all
      .filter(it => it.place().distance_to(origin) > 20.0)
      .sorted_by(it => it.place().distance_to(loft))
    (one, other) =
      (tansy_knowing(unseen[..10], origin), tansy_knowing(unseen.reversed()[..10], origin))
    (first, second) = (flight_of(one).journeys[0], flight_of(other).journeys[0])
    if first.minutes() == second.minutes() { continue }
    var parting = 0
    while first.steps[parting] == second.steps[parting] { parting += 1 }
    pairs.push((one, other, parting))
  }

  tab = open_game(Game(2))
  for (one, other, parting) in pairs[..4] {
    pages = [one, other].map(game => {
      put_game(tab, game)
      at_release = all_shown(tab)
      seek_minute(tab, parting - 1)
      at_release + all_shown(tab)
    })

    expect pages[0] == pages[1]
  }
}
