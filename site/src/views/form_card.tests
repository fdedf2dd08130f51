import test_tabs { BrowserTab, css, role, wait }
import ../helpers/edits { without_log }
import ../helpers/games { flying_by_default, played_by_default }
import ../helpers/page { open_game, put_game, put_save, text_of }
import ../helpers/panels { card_line, line_count, seek_minute, show_card }
import ../rules/game { Game }

with test_tabs

test "no card has a line until the first flight's end has been shown" {
  set_time_limit(120s)
  tab = open_game(Game(2))
  show_card(tab, "Needle")
  expect text_of(tab, ".form-card .note") == "Needle hasn’t flown yet."
  tab.click("Close")
  tab.click("Release 6 birds")
  for (minute, home, lines) in [(40, 4, 0), (44, 6, 1)] {
    seek_minute(tab, minute)
    expect tab.count(css("#home li")) == home
    for bird in Game(2).birds {
      show_card(tab, bird.name)
      expect text_of(tab, ".form-card h2") == bird.name and line_count(tab) == lines
      tab.press("escape")
    }
  }
}

test "a card has a line for each flight, and marks those that began as a stray" {
  tab = open_game(played_by_default(4, 5))
  show_card(tab, "Needle")
  expect line_count(tab) == 20 and tab.count(css(".form-card .stray")) == 1
  expect card_line(tab, 1)
    == "Season 4, Saltby Sands race As a stray | Overcast | Boarding at Old Finch’s | 24/28/48 | silent | 40° | 109°"
  expect card_line(tab, 2).starts_with("Season 4, toss 4 | Clear | Still flying | ")
  expect card_line(tab, 6)
    == "Season 3, Scarth Pass race | Broken cloud | Home, 124 min 1 Bronze | 12/10/78 | 32° | 40° | 55°"
  tab.click("Close")
  show_card(tab, "Dandy")
  expect card_line(tab, 1).contains(" | Boarding at Old Finch’s | ")
}

test "a line opens its flight and follows that bird, from the keyboard too" {
  tab = open_game(played_by_default(4, 5))
  tab.resize(320, 640)
  tab.press_in(css(".identity button", text: "Tansy"), "enter")
  expect tab.is_focused(css(".form-card h2"))
  tab.press_in(css(".form-card button", text: "Season 3, toss 1"), "enter")
  wait(1s)
  expect not tab.is_visible(role(:dialog)) and tab.is_focused(css("#past-flight"))
  expect -1.0 < tab.bounding_box(css("#overlay")).y < 100.0
  expect text_of(tab, "#past-flight p").contains("Season 3, toss 1")
  expect text_of(tab, ".report h3").starts_with("What Tansy’s cues said")
}

test "a card's lines can't be opened while a flight is in the air" {
  tab = open_game(flying_by_default(2, 1, 3))
  tab.click("Pause")
  show_card(tab, "Needle")
  expect line_count(tab) == 2 and tab.count(css(".form-card tbody button:disabled")) == 2
}

test "in an older save, a card has the last flight, and doesn't say that a bird never flew" {
  tab = open_game(Game(2))
  put_save(tab, without_log(played_by_default(3, 1)))
  show_card(tab, "Tansy")
  expect text_of(tab, ".form-card hgroup p") == "Founding hen, with 6 points"
  expect line_count(tab) == 1
  expect card_line(tab, 1) == "Season 3, toss 1 | Clear | Home, 120 min | 9/75/16 | 27° | 7° | 51°"

  put_save(tab, without_log(flying_by_default(2, 3, 1)))
  expect line_count(tab) == 0
  expect text_of(tab, ".form-card .note")
    == "Any flights that Tansy flew before the log began weren’t kept."
}

test "a card closes for good if another tab's new loft hasn't that bird" {
  var game = played_by_default(1, 5)
  game.breed(1, 2)
  tab = open_game(game)
  show_card(tab, "Ember")
  expect tab.is_visible(role(:dialog))
  for later in [Game(2), game] {
    put_game(tab, later)
    expect not tab.is_visible(role(:dialog))
  }
}

test "nothing on a full card is cut off, at any width" {
  set_time_limit(120s)
  tab = open_game(played_by_default(6, 5))
  show_card(tab, each("Needle", "Dandy"))
  expect line_count(tab) == 30
  for width in [320, 401, 600, 830, 860, 1366] {
    tab.resize(width, 640)
    for part in ["html", ".form-card", ".form-card .flights", ".form-card tbody tr > *"] {
      expect not tab.overflows_horizontally(css(part))
    }
  }
}

test "a card counts the days that a bird got home from the basket, in each weather" {
  tab = open_game(played_by_default(4, 5))
  show_card(tab, "Needle")
  expect text_of(tab, ".weather-record :is(dt, dd)")
    == "Clear | 16 of 17 | Broken cloud | 1 of 1 | Overcast | 1 of 1"
  tab.click("Close")
  show_card(tab, "Admiral")
  expect text_of(tab, ".weather-record dd") == "17 of 17 | 1 of 1 | 1 of 2"
}
