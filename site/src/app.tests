import json
import random { Rng }
import test_tabs { css, open_tab, role, wait }
import ./helpers/edits { with_strays_at }
import ./helpers/games {
  played_by_default, released, short_tosses_until, winter_after_short_tosses,
}
import ./helpers/page { open_game, put_save, reload_with, saved_text, text_of }
import ./helpers/panels { line_count, listed, show_card }
import ./rules/game { Game }
import ./rules/geometry { Point }
import ./rules/saves { read_game }

with test_tabs

test "the map has the sea to the west, and land to the east" {
  tab = open_tab("/")
  box = tab.bounding_box(css("#county"))
  sea = tab.color_at(css("#county"), box.width * 0.02, box.height * 0.7)
  land = tab.color_at(css("#county"), box.width * 0.99, box.height * 0.45)
  expect sea.b > sea.r and land.r > land.b
}

// A first visit draws a seed of its own, and the other two swing the pole each way.
test "the first toss in README.md goes as it says, whatever the seed" {
  set_time_limit(120s)
  seed: u32? = each(none, some(u32(0)), some(u32(999_999)))
  tab = if seed is some(known) { open_game(Game(known)) } else { open_tab("/") }
  expect text_of(tab, ".panel h2") == "Toss 1 of 4"
  tab.type("Release from", "Harrow Mill")
  expect text_of(tab, "#distance") == "41 km south"
  for step in ["Overcast", "Release 6 birds", "Skip to the end", "Follow Tansy"] { tab.click(step) }
  expect listed(tab, ".roll-call").size == 6
  expect tab.texts(css(".says")).map(it => it == "silent all the way") == [true, true, false]
  tab.click("Plan the next toss")
  expect text_of(tab, ".panel h2, #petrol-left") == "Toss 2 of 4 | 159 km left"
}

test "every stage fits a phone, and a release brings the map into view" {
  tab = open_game(short_tosses_until(1, 5))
  tab.resize(360, 640)
  for step in ["Race 6 birds", "Skip to the end", "On to the winter", "Begin season 2"] {
    expect not tab.overflows_horizontally(css("html"))
    expect not tab.overflows_horizontally(css(".panel-body"))
    tab.click(step)
  }

  tab.click("Basket Parson")
  tab.click("Release 5 birds")
  wait(1s)
  expect tab.bounding_box(css("#overlay")).y > -1.0
}

test "no name, figure or button in the panel spills out of its place, at any stage or width" {
  set_time_limit(120s)
  tab = open_game(short_tosses_until(5, 5))
  for _ in 0..5 {
    for width in [320, 340, 360, 401, 861] {
      tab.resize(width, 640)
      expect not tab.overflows_horizontally(css(".panel :is(strong, small, span, button)"))
      expect not tab.overflows_horizontally(css("html"))
    }

    tab.click(css("#next-step"))
  }
}

test "a whole season can be played from the keyboard, and a held key takes just one step" {
  set_time_limit(120s)
  tab = open_game(short_tosses_until(1, 1))
  tab.focus("Release 6 birds")
  tab.key_down("enter")
  tab.key_repeat("enter")
  tab.key_up("enter")
  expect tab.is_focused("Skip to the end")
  for _ in 0..14 { tab.press("enter") }
  expect tab.is_focused("Begin season 2")
}

test "a save that's damaged, or that has a bird twice, gives a new loft" {
  tab = open_game(short_tosses_until(2, 1))
  saved = saved_text(tab)
  expect text_of(tab, "#season") == "2 of 6"
  for damaged in [saved[..saved.size / 2], saved.replace(`"id":2`, `"id":1`)] {
    reload_with(tab, damaged)
    expect text_of(tab, "#season") == "1 of 6" and tab.is_visible("Release 6 birds")
  }
}

test "the player is told when their saved game can't be read" {
  tab = open_game(short_tosses_until(5, 1))
  saved = saved_text(tab)
  reload_with(tab, saved[..saved.size - 1])
  expect tab.has_text(role(:alert), "saved game couldn’t be read")
}

// Cuts a save short, or overwrites one of its characters with a digit.
fn damage(saved: Str, edit rng: Rng) -> Text {
  at = rng.below(saved.size)
  if rng.chance(0.2) { saved[..at] } else { "{saved[..at]}{rng.below(10)}{saved[at + 1..]}" }
}

test "however a save is damaged, the page shows that game or says why not, and keeps the text" {
  set_time_limit(120s)
  game = short_tosses_until(3, 2)
  var rng = random.new(1)
  saves = List.filled_by(200, _ => damage(json.encode(game), edit rng))
  readable = saves.filter(it => json.try_decode<Game>(it) is not none)
  unreadable = saves.filter(it => json.try_decode<Game>(it) is none)

  tab = open_game(game)
  for damaged in readable[..4] + unreadable[..12] {
    reload_with(tab, damaged)
    found = json.try_decode<Game>(damaged)
    expect text_of(tab, "#season") == "{found?.date.season else 1} of 6"
    expect tab.is_visible(role(:alert)) == (found is none)
    expect saved_text(tab) == damaged
  }

  // The first move in the new loft ends the warning, and the old text is set aside.
  tab.click("Release 6 birds")
  expect not tab.is_visible(role(:alert)) and tab.stored(:local, "game.unread") == unreadable[11]
}

test "a save with a bird absurdly far out is unreadable, and one with a bird 1,000 km out opens" {
  tab = open_game(short_tosses_until(2, 2))
  absurd = json.encode(with_strays_at(short_tosses_until(2, 2), [Point(1e300, 5.0)]))
  reload_with(tab, absurd)
  expect text_of(tab, "#season") == "1 of 6" and tab.has_text(role(:alert), "couldn’t be read")
  tab.click("Overcast")
  expect saved_text(tab) == absurd
  tab.click("Release 6 birds")
  expect not tab.is_visible(role(:alert)) and tab.stored(:local, "game.unread") == absurd

  reload_with(tab, json.encode(with_strays_at(short_tosses_until(2, 2), [Point(104.0, -928.0)])))
  expect text_of(tab, "#season") == "2 of 6" and not tab.is_visible(role(:alert))
  expect text_of(tab, ".bird-card.away small") == "Still flying, 1000 km north"
}

test "a save whose oldest logged flight was released 5,001 km out is unreadable" {
  set_time_limit(120s)
  game = played_by_default(6, 5)
  tab = open_game(game)
  for (x, is_read) in [(5104.0, true), (5105.0, false)] {
    origin = json.encode(game.log()[0].origin)
    (before, some(after)) = json.encode(game).cut_text(origin) else panic("it wasn't saved")
    edited = "{before}{json.encode(Point(x, 72.0))}{after}"
    reload_with(tab, edited)
    expect text_of(tab, "#season") == if is_read { "6 of 6" } else { "1 of 6" }
    expect tab.count(css(".log tbody tr")) == if is_read { 30 } else { 0 }
    expect tab.is_visible(role(:alert)) != is_read and saved_text(tab) == edited
  }
}

test "a save with an absurd amount of petrol doesn't blank the page" {
  tab = open_game(short_tosses_until(1, 1))
  reload_with(
    tab,
    json.encode(short_tosses_until(1, 1)).replace(`"petrol":200`, `"petrol":-9223372036854775808`),
  )
  expect text_of(tab, "#distance") == "20 km south"
}

// The names of the fields in a save that hold a number.
fn numbered_fields(saved: Str) -> Set<Text> {
  parts = saved.split('"').list()
  var names = Set<Text>()
  for i in 1..parts.size {
    if parts[i].size > 1 and parts[i][0] == ':' and parts[i][1].is_digit() {
      names.add(parts[i - 1])
    }
  }

  names
}

// Sets a field wherever it comes in a save, from `start` on.
fn with_number(saved: Str, start: Size, field: Str, number: Int) -> Text {
  parts = saved[start..].split_text("\"{field}\":").list()
  rests = parts[1..].map(part => {
    "{number}{part[part.bytes.find_where(c => c is ',' | '}') else part.size..]}"
  })

  "{saved[..start]}{([Text(parts[0])] + rests).join("\"{field}\":")}"
}

fn winter_with_one_retired() -> Game {
  var game = winter_after_short_tosses()
  game.retire(2)
  game
}

test "whichever number in a save is made absurd, it's refused or the whole page is shown" {
  set_time_limit(300s)
  game = each(
    short_tosses_until(2, 2),
    released(short_tosses_until(2, 5), Point(0.0, 0.0), :clear),
    winter_after_short_tosses(),
    winter_with_one_retired(),
  )
  saved = json.encode(game)
  tab = open_game(game)
  var believed = 0
  for field in numbered_fields(saved) {
    // The game's own seed has a narrow type, so the flight's is edited without it.
    start = if field == "seed" { saved.find_bytes("last_launch") else 0 } else { 0 }
    for number in [Int.min_value(), Int.max_value()] {
      edited = with_number(saved, start, field, number)
      if read_game(edited) is none { continue }
      believed += 1
      put_save(tab, edited)
      expect tab.count(css(".panel-body h2")) == 1 and tab.count(css(".identity")) == 6
      expect not tab.is_visible(role(:alert))
      if tab.is_visible("Last flight") { tab.click("Last flight") }
      expect tab.count(css(".roll-call li")) == 6
      if tab.is_visible("Back to today") { tab.click("Back to today") }
      expect tab.count(css(".log tbody tr")) == game.log().size
      show_card(tab, "Admiral")
      expect line_count(tab) == game.log().size and tab.count(css("polyline")) == 3
      tab.press("escape")
    }
  }

  expect believed >= 12
}

test "random clicking breaks nothing" {
  set_time_limit(180s)
  tab = open_game(each(short_tosses_until(4, 4), winter_after_short_tosses()))
  tab.run_random_steps(40)
}

test "a first visit can be played even if the browser won't save anything" {
  tab = open_tab("/")
  tab.set_frame_rate(2)
  tab.set_storage_full(true)
  tab.click("Release 6 birds")
  tab.click("Skip to the end")
  tab.click("Plan the next toss")
  expect text_of(tab, ".panel h2") == "Toss 2 of 4"
}
