import test_tabs { css, role }
import ../helpers/games { flown, short_tosses_until }
import ../helpers/page { open_game, put_game, text_of }
import ../rules/game { Game }
import ../rules/geometry { Point }

with test_tabs

test "the masthead has the season, the day and the pole's swing" {
  tab = open_game(short_tosses_until(3, 2))
  expect text_of(tab, "#season") == "3 of 6" and text_of(tab, "#pole") == "Swung 33° east"
  expect tab.count(css(".days .past")) == 1
}

expect [0, -105].map(pole_words) == ["Steady", "Swung 105° west"]

test "past 180°, the masthead also says where magnetic north lies, and still fits a phone" {
  tab = open_game(short_tosses_until(6, 4))
  expect text_of(tab, "#pole") == "Swung 206° east now lies 154° west"
  for width in [320, 390, 861, 1280] {
    tab.resize(width, 640)
    expect not tab.overflows_horizontally(css("html, .masthead, .masthead dl"))
  }
}

test "on every day, whichever way the pole swings, the masthead has the founders' compass error" {
  set_time_limit(120s)
  var game = Game(each(2, 3))
  tab = open_game(game)
  while game.stage != :finished {
    put_game(tab, game)
    error = game.birds[0].compass_error(game.declination())
    side = if error > 0 { "east" } else { "west" }
    expect text_of(tab, "#pole")
      .ends_with(if error == 0 { "Steady" } else { " {error.abs()}° {side}" })
    expect text_of(tab, "#pole").count("°") == (game.declination().abs() + 179) / 180

    game = flown(game, Point(104.0, 100.0), :clear)
    game.open_season()
  }
}

test "a race's points come only once it has been seen, and are those of its medals" {
  tab = open_game(short_tosses_until(1, 5))
  tab.click("Race 6 birds")
  expect text_of(tab, "#points") == "0" and tab.count(css(".medal")) == 0
  tab.click("Skip to the end")

  // Gold is 61 minutes and silver is 73.
  times = tab.texts(css("#home small")).map(it => it.cut(' ').0.to_int() else panic("no time"))
  worth = times.map(time => if time <= 61 { 3 } else if time <= 73 { 2 } else { 1 })
  expect times.size == 6 and tab.texts(css("#home .medal")) == worth.map(it => "{it}")
  expect text_of(tab, "#points") == "{worth.sum()}"
}

test "starting over asks first, and works in the middle of a flight" {
  tab = open_game(short_tosses_until(3, 2))
  tab.click("Basket Dandy")
  tab.click(css("#next-step"))
  tab.click("New loft")
  tab.press("escape")
  expect text_of(tab, "#season") == "3 of 6"
  tab.click("New loft")
  tab.click("Start over")
  expect text_of(tab, "#season") == "1 of 6" and text_of(tab, "#points") == "0"
  expect tab.is_visible("Release 6 birds") and not tab.is_visible("Last flight")
}

test "the help opens and closes" {
  tab = open_game(short_tosses_until(1, 1))
  tab.click(role(:button, "How to play"))
  expect tab.is_visible("A pigeon steers by three cues")
  expect tab.has_text(role(:dialog), "it’s home if your loft is within 15 km, or else boarding")
  tab.click("Back to the loft")
  expect not tab.is_visible("A pigeon steers by three cues")
}
