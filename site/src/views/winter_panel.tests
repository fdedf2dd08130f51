import test_tabs { BrowserTab, css, role, wait }
import ../helpers { open_game, text_of }
import ../rules/game { first_winter }

with test_tabs

fn retire(tab: BrowserTab, name: Str) {
  tab.click("Retire {name}")
  tab.click("Retire")
}

test "a pair's prospects are shown, and their chick flies the next season" {
  game = first_winter()
  tab = open_game(game)
  expect not tab.is_visible("Hatch a chick")
  tab.click("Pair Needle")
  tab.click("Pair Parson")

  // Needle's keenness is 2, 1 and 5, and Parson's is 2, 4 and 3.
  for range in ["Sun keenness 2 to 3", "Landmarks keenness 1 to 5", "Compass keenness 3 to 5"] {
    expect tab.is_visible(role(:img, range))
  }

  expect tab.count(css(".prospects .sure")) == 6 and tab.count(css(".prospects .possible")) == 7
  promised = tab.texts(css(".prospects .trust"))
  tab.double_click("Hatch a chick")
  expect text_of(tab, ".nest strong") == "2 eggs left, 1 perch free."
  expect text_of(tab, ".chick strong") == "Ember" and tab.is_disabled("Pair Ember")

  tab.click("Begin season 2")
  tab.click("Release 7 birds")
  tab.click("Follow Ember")
  expect tab.texts(css(".report .trust")).map(it => "{it} trust") == promised
}

test "a full loft hatches nothing until a bird is retired, and retiring asks first" {
  tab = open_game(first_winter())
  tab.click("Pair Tansy")
  tab.click("Pair Parson")
  tab.click("Hatch a chick")
  tab.click("Hatch a chick")
  expect tab.is_disabled("Hatch a chick")
  tab.click("Retire Admiral")
  tab.press("escape")
  expect text_of(tab, ".nest strong") == "1 egg left, 0 perches free."
  retire(tab, "Admiral")
  tab.click("Hatch a chick")
  expect text_of(tab, ".nest p") == "0 eggs left, 0 perches free. That’s all for this winter."
}

test "retiring one of the pair breaks it up, and the last hen has to stay" {
  tab = open_game(first_winter())
  tab.click("Pair Needle")
  tab.click("Pair Parson")
  retire(tab, "Needle")
  expect not tab.is_visible("Hatch a chick") and tab.is_visible("Retire Tansy")
  retire(tab, "Marigold")
  expect not tab.is_visible("Retire Tansy")
}

test "the last race can be studied in winter, without losing the pair" {
  tab = open_game(first_winter())
  tab.click("Pair Needle")
  tab.click("Pair Parson")
  tab.click("Last flight")
  expect text_of(tab, ".panel h2") == "The Harrow Cross race" and tab.count(css("#home li")) == 6
  tab.click("Back to today")
  expect tab.is_visible("Hatch a chick") and tab.is_checked("Pair Needle")
}

test "resting the pointer on a row of pips says what they are" {
  tab = open_game(first_winter())
  tab.hover(css(".candidate:has([aria-label='Pair Tansy']) .pips.cue-landmarks"))
  wait(1s)
  expect tab.texts(role(:tooltip)) == ["Landmarks keenness 4"]
}

test "on a small phone, a bird's name doesn't run over its pips" {
  tab = open_game(first_winter())
  tab.resize(320, 600)
  expect not tab.overflows_horizontally(css(".candidate strong"))
}
