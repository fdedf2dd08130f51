import test_tabs { css }
import ../helpers/games { finished_after_retiring, played_by_default, short_tosses_until }
import ../helpers/page { open_game, put_game, text_of }
import ../helpers/panels { card_line, choose_line, line_count, logged, retire, show_card }

expect [49, 50, 104, 105].map(points => title_for(points).0.words().list()[0])
  == ["Keeper", "Weekend", "Club", "Master"]

expect [74, 75].map(points => title_for(points).0) == ["Weekend Fancier", "Club Champion"]

test "the last race leads to a record that adds up, and then to a new loft" with test_tabs {
  game = short_tosses_until(6, 5)
  tab = open_game(game)
  tab.click(css("#next-step"))
  tab.click("Skip to the end")
  tab.click("See how you did")
  total = tab.texts(css(".panel .medal")).sum(it => it.to_int() else panic("no points"))
  expect total >= game.points() > 0
  expect text_of(tab, "hgroup p") == "{total} points in six seasons"
  expect text_of(tab, "hgroup h2") == "Keeper of Strays" and total < 50
  expect tab.texts(css(".panel .record small"))[0] == "6 of 6 home"

  scores = tab.texts(css(".birds tbody tr > :nth-child(7)")).map(it => it.to_int() else 0)
  most = scores.max() else 0
  best = tab.texts(css(".identity strong"))[scores.find(most) else 0]
  expect text_of(tab, ".best") == "{best} is the pride of the loft, with {most} points."

  tab.click("Start a new loft")
  tab.click("Start over")
  expect tab.is_visible("Release 6 birds")
}

test "retired birds keep their points and cards, and one can be the pride of the loft"
    with test_tabs {
  set_time_limit(120s)
  tab = open_game(played_by_default(3, 5))
  for name in ["Admiral", "Marigold", "Tansy"] { retire(tab, name) }
  expect text_of(tab, ".nest strong") == "3 eggs left, 5 perches free."
  expect text_of(tab, ".birds tbody strong") == "Needle | Dandy | Parson"
  expect text_of(tab, ".retired :is(strong, .score)")
    == "Admiral | 6 points | Marigold | 8 points | Tansy | 8 points"

  put_game(tab, finished_after_retiring())
  expect text_of(tab, ".best") == "Marigold is the pride of the loft, with 8 points."
  tab.resize(320, 640)
  expect not tab.overflows_horizontally(css("html, .retired li"))
  show_card(tab, "Marigold")
  expect text_of(tab, ".form-card hgroup p") == "Founding hen, retired with 8 points"
  expect line_count(tab) == 15 and card_line(tab, 1).contains(" | Home, 83 min 3 Gold | ")
  choose_line(tab, "Season 3, Scarth Pass race")
  expect tab.count(css(".roll-call li")) == 6
  expect text_of(tab, "#home [aria-pressed=true] :is(strong, small, .medal-gold)")
    == "Marigold | 83 min | 3"

  tab.click("New loft")
  tab.click("Start over")
  expect logged(tab) == 0 and tab.count(css(".retired")) == 0
}
