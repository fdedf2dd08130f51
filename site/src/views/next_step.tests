import test_tabs { css }
import ../helpers { open_game, text_of }
import ../rules/game { game_on }

with test_tabs

test "a double tap after the race doesn't skip the winter" {
  tab = open_game(game_on(1, 5), has_touch_screen: true)
  tab.click("Race 6 birds")
  tab.click("Skip to the end")
  tab.tap(css("#next-step"))
  tab.tap(css("#next-step"))
  expect text_of(tab, ".panel h2") == "The winter before season 2"
}
