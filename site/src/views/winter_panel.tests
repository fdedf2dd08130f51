import test_tabs { BrowserTab, css, role, wait }
import ../helpers/edits { without_log }
import ../helpers/games { flown, played_by_default, winter_after_short_tosses }
import ../helpers/page { open_game, put_save, text_of }
import ../helpers/panels { choose_line, retire }
import ../rules/geometry { Point }

with test_tabs

test "a pair's prospects are shown, and their chick flies the next season" {
  game = winter_after_short_tosses()
  tab = open_game(game)
  expect not tab.is_visible("Hatch a chick")
  tab.click("Pair Needle")
  tab.click("Pair Parson")

  // Needle's keenness is 2, 1 and 5, and Parson's is 2, 4 and 3.
  for range in ["Sun keenness 2 to 3", "Landmarks keenness 1 to 5", "Compass keenness 3 to 5"] {
    expect tab.is_visible(role(:img, range))
  }

  expect tab.count(css(".prospects .sure")) == 6 and tab.count(css(".prospects .possible")) == 7
  promised = tab.texts(css(".prospects .trust"))
  tab.double_click("Hatch a chick")
  expect text_of(tab, ".nest strong") == "2 eggs left, 1 perch free."
  expect text_of(tab, ".chick strong") == "Ember" and tab.is_disabled("Pair Ember")

  tab.click("Begin season 2")
  tab.click("Release 7 birds")
  tab.click("Follow Ember")
  expect tab.texts(css(".report .trust")).map(it => "{it} trust") == promised
}

test "a full loft hatches nothing until a bird is retired, and retiring asks first" {
  tab = open_game(winter_after_short_tosses())
  tab.click("Pair Tansy")
  tab.click("Pair Parson")
  tab.click("Hatch a chick")
  tab.click("Hatch a chick")
  expect tab.is_disabled("Hatch a chick")
  tab.click("Retire Admiral")
  tab.press("escape")
  expect text_of(tab, ".nest strong") == "1 egg left, 0 perches free."
  retire(tab, "Admiral")
  tab.click("Hatch a chick")
  expect text_of(tab, ".nest p") == "0 eggs left, 0 perches free. That’s all for this winter."
}

test "retiring one of the pair breaks it up, and the last hen has to stay" {
  tab = open_game(winter_after_short_tosses())
  tab.click("Pair Needle")
  tab.click("Pair Parson")
  retire(tab, "Needle")
  expect not tab.is_visible("Hatch a chick") and tab.is_visible("Retire Tansy")
  retire(tab, "Marigold")
  expect not tab.is_visible("Retire Tansy")
}

test "the last race can be studied in winter, without losing the pair" {
  tab = open_game(winter_after_short_tosses())
  tab.click("Pair Needle")
  tab.click("Pair Parson")
  tab.click("Last flight")
  expect text_of(tab, ".panel h2") == "The Harrow Cross race" and tab.count(css("#home li")) == 6
  tab.click("Back to today")
  expect tab.is_visible("Hatch a chick") and tab.is_checked("Pair Needle")
}

test "resting the pointer on a row of pips says what they are" {
  tab = open_game(winter_after_short_tosses())
  tab.hover(css(".candidate:has([aria-label='Pair Tansy']) .pips.cue-landmarks"))
  wait(1s)
  expect tab.texts(role(:tooltip)) == ["Landmarks keenness 4"]
}

test "on a small phone, a bird's name doesn't run over its pips" {
  tab = open_game(winter_after_short_tosses())
  tab.resize(320, 600)
  expect not tab.overflows_horizontally(css(".candidate strong"))
}

fn marks_shown(tab: BrowserTab, name: Str) -> List<Text> {
  marks = ".candidate:has([aria-label='Pair {name}']) .mark"
  List.filled_by(tab.count(css(marks)), i => tab.name_of(css("{marks}:nth-child({i + 1})")))
}

test "each grown bird has last season's marks, and its card leads to a race and back to the pair" {
  tab = open_game(played_by_default(4, 5))
  expect marks_shown(tab, "Needle") == ["Home", "Home", "Home", "Still flying", "Boarding"]
  expect marks_shown(tab, "Dandy") == ["Home", "Home", "Home", "Home", "Boarding"]
  expect not tab.has_text(css(".mark-key"), "Not kept")

  tab.click("Pair Dandy")
  tab.click("Pair Needle")
  tab.click("Open Needle’s card")
  choose_line(tab, "Season 3, Scarth Pass race")
  expect text_of(tab, ".panel h2") == "The Scarth Pass race" and tab.is_focused(css("#past-flight"))
  expect tab.attribute("Follow Needle", "aria-pressed") == "true"
  tab.click("Back to today")
  expect tab.is_checked("Pair Needle") and tab.is_checked("Pair Dandy")

  tab.click("Hatch a chick")
  expect text_of(tab, ".chick strong") == "Ember" and marks_shown(tab, "Ember").is_empty()
  tab.click("Open Ember’s card")
  expect text_of(tab, ".form-card .note") == "Ember hasn’t flown yet."
  tab.press("escape")
  expect tab.is_focused("Open Ember’s card")
}

test "a flight that a bird sat out isn't marked like one that an older save didn't keep" {
  game = flown(played_by_default(1, 4), Point(0.0, 0.0), :clear, basket: [1])
  tab = open_game(game)
  expect marks_shown(tab, "Tansy") == List<Text>.filled(4, "Home") + ["Not flown"]

  put_save(tab, without_log(game))
  expect marks_shown(tab, "Tansy") == List<Text>.filled(4, "Not kept") + ["Not flown"]
  expect marks_shown(tab, "Needle") == List<Text>.filled(4, "Not kept") + ["Home"]
  expect tab.has_text(css(".mark-key"), "Not kept")
}
