import test_tabs { css }
import ../helpers { open_game, text_of }
import ../rules/game { game_on }

expect [49, 50, 104, 105].map(points => title_for(points).0.words().list()[0])
  == ["Keeper", "Weekend", "Club", "Master"]

test "the last race leads to a record that adds up, and then to a new loft" with test_tabs {
  game = game_on(6, 5)
  tab = open_game(game)
  tab.click(css("#next-step"))
  tab.click("Skip to the end")
  tab.click("See how you did")
  total = tab.texts(css(".panel .medal")).sum(it => it.to_int() else panic("no points"))
  expect total >= game.points() > 0
  expect text_of(tab, "hgroup p") == "{total} points in six seasons"
  expect text_of(tab, "hgroup h2") == "Keeper of Strays" and total < 50
  expect tab.texts(css(".panel .record small"))[0] == "6 of 6 home"

  scores = tab.texts(css(".birds tbody tr > :nth-child(7)")).map(it => it.to_int() else 0)
  most = scores.max() else 0
  best = tab.texts(css(".identity strong"))[scores.find(most) else 0]
  expect text_of(tab, ".best") == "{best} is the pride of the loft, with {most} points."

  tab.click("Start a new loft")
  tab.click("Start over")
  expect tab.is_visible("Release 6 birds")
}
