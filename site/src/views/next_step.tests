import test_tabs { BrowserTab, css, wait }
import ../helpers/games { released, short_tosses_until, winter_after_short_tosses }
import ../helpers/page { open_game, saved_game, text_of }
import ../rules/game { Game }
import ../rules/geometry { Point }
import ../rules/races { race_of }

with test_tabs

test "a double tap after the race doesn't skip the winter" {
  tab = open_game(short_tosses_until(1, 5), has_touch_screen: true)
  tab.click("Race 6 birds")
  tab.click("Skip to the end")
  tab.tap(css("#next-step"))
  tab.tap(css("#next-step"))
  expect text_of(tab, ".panel h2") == "The winter before season 2"
}

// The moves that a button makes without asking. None can be undone.
type Move = release | land | move_on | breed | open_season

fn ready_for(move: Move) -> Game {
  if move is :breed | :open_season { return winter_after_short_tosses() }
  if move == :release { return Game(2) }
  var game = released(Game(2), Point(160.0, 110.0), :clear)
  if move == :move_on { game.land() }
  game
}

fn press_twice(tab: BrowserTab, button: Str, is_by_touch: Bool) {
  if not is_by_touch { return tab.double_click(button) }
  tab.tap(button)
  wait(300ms)
  tab.tap(button)
}

test "a double press makes one move, by mouse or by touch, and a later press makes another" {
  set_time_limit(120s)
  move = each(Move.release, :land, :move_on, :breed, :open_season)
  is_by_touch = each(false, true)
  var expected = ready_for(move)
  tab = open_game(expected, has_touch_screen: is_by_touch)
  if move == :breed {
    tab.click("Pair Needle")
    tab.click("Pair Parson")
  }

  if move == :release { tab.type("Release from", "Harrow Cross") }
  button = if move == :breed { "Hatch a chick" } else { css("#next-step") }
  press_twice(tab, button, is_by_touch)
  match move {
    :release => expected = released(expected, race_of(1).place(), :clear)
    :land => expected.land()
    :move_on => expected.move_on()
    :breed => expected.breed(1, 6)
    :open_season => expected.open_season()
  }

  expect saved_game(tab) == expected

  wait(600ms)
  if is_by_touch { tab.tap(button) } else { tab.click(button) }
  expect saved_game(tab) != expected
}
