import test_tabs { BrowserTab, css, role, wait }
import ../helpers/games { played_by_default, released, short_tosses_until }
import ../helpers/page { open_game, press_at, text_of }
import ../rules/game { Game }
import ../rules/geometry { Point }

with test_tabs

fn column(tab: BrowserTab, number: Int) -> List<Text> {
  tab.texts(css(".birds tbody tr > :nth-child({number})"))
}

test "the book has each founder's trust, and sorts by it" {
  tab = open_game(Game(2))
  expect column(tab, 2) == ["25%", "12%", "50%", "50%", "25%", "22%"]
  expect column(tab, 3) == ["12%", "25%", "25%", "12%", "50%", "44%"]
  expect column(tab, 4) == ["63%", "63%", "25%", "38%", "25%", "34%"]
  expect tab.count(css(".birds .cue-compass .sure")) == 5 + 5 + 2 + 3 + 2 + 3
  tab.click(css(".birds th button", text: "Landmarks"))
  expect tab.texts(css(".identity strong"))
    == ["Needle", "Dandy", "Admiral", "Marigold", "Parson", "Tansy"]
}

test "the book keeps up with a flight, and gives nothing away before it's over" {
  tab = open_game(Game(2))
  tab.type("Release from", "Harrow Mill")
  tab.click("Basket Dandy")
  tab.click("Release 5 birds")
  out = "Still flying"
  expect column(tab, 8) == [out, out, out, "Home", out, out]
  expect column(tab, 6) == List.filled(6, "0") and column(tab, 4)[0] == "63%"
  tab.click("Skip to the end")
  expect column(tab, 8) == List.filled(6, "Home")
  expect column(tab, 6)[0] == "2" and column(tab, 6)[3] == "0" and column(tab, 4)[0] != "63%"
}

test "the book agrees with the roll call about strays, and with the masthead about points" {
  tab = open_game(released(short_tosses_until(4, 1), Point(60.0, 110.0), :overcast))
  tab.click("Skip to the end")
  hosts = column(tab, 8).filter_map(it => it.strip_prefix("Boarding at ").map(host => Text(host)))
  expect hosts.size > 0 and hosts == tab.texts(css("#boarding small"))
  expect column(tab, 8).count(it => it.starts_with("Still flying, "))
    == tab.count(css("#flying li"))
  expect column(tab, 5) == List.filled(6, "65° off")
  expect ["{column(tab, 7).sum(it => it.to_int() else 0)}"] == tab.texts(css("#points"))
}

test "a click in a bird's row opens its card, and the pips still say what they are" {
  tab = open_game(Game(2))
  tab.resize(1366, 1400)
  row = ".birds tbody tr:nth-child(5)"
  tab.point_at(css("{row} .pips.cue-landmarks"), 10.0, 3.0)
  wait(1s)
  expect tab.texts(role(:tooltip)) == ["Landmarks keenness 4"]
  press_at(tab, row, 1200.0, 20.0)
  expect text_of(tab, ".form-card h2") == "Tansy"
}

test "a compass is red once it's far enough off to mislead, in the basket and in the book" {
  (day, error, red) = each((1, "33° off", 0), (2, "41° off", 6))
  tab = open_game(played_by_default(3, day))
  for part in [".basket", ".birds"] {
    expect tab.texts(css("{part} .compass-error")) == List<Text>.filled(6, error)
    expect tab.count(css("{part} .compass-error.danger")) == red
  }
}

test "the book has each chick's parents, and sorts their true compasses first" {
  tab = open_game(played_by_default(3, 5))
  for step in ["Pair Tansy", "Pair Parson", "Hatch a chick", "Hatch a chick"] { tab.click(step) }
  expect text_of(tab, ".nest p")
    == "1 egg left, 0 perches free. Retire a bird with its × to make room."

  tab.click(css(".birds th button", text: "Compass error"))
  expect tab.texts(css(".identity :is(strong, small)"))[..4]
    == ["Ember", "Daughter of Tansy and Parson", "Thistle", "Son of Tansy and Parson"]
  expect column(tab, 5) == List<Text>.filled(2, "spot on") + List<Text>.filled(6, "65° off")
}

test "the club's races have the results so far, and the course and weather of those to come" {
  tab = open_game(played_by_default(1, 5))
  expect text_of(tab, ".races li:first-child :is(strong, small, .score)")
    == "Harrow Cross | 6 of 6 home | 18 points"
  expect tab.texts(css(".races small"))[1..] == [
    "77 km, overcast",
    "82 km, broken cloud",
    "73 km, overcast",
    "87 km, overcast",
    "99 km, overcast",
  ]
}
