import test_tabs { BrowserTab, css, wait }
import ../helpers/edits { without_log }
import ../helpers/games { after_waiting_for_strays, flying_by_default, played_by_default }
import ../helpers/page { open_game, reload_with }
import ../helpers/panels { log_row, logged, seek_minute }
import ../rules/game { Game }

with test_tabs

test "a flight is logged when its end is first shown, and only then" {
  set_time_limit(120s)
  tab = open_game(Game(2))
  expect logged(tab) == 0 and tab.has_text(css(".log"), "No flight is logged yet")
  tab.click("Release 6 birds")
  for minute in [40, 43] {
    seek_minute(tab, minute)
    expect tab.count(css("#home li")) >= 4 and logged(tab) == 0
  }

  seek_minute(tab, 44)
  expect logged(tab) == 1
  expect log_row(tab, 1) == "Season 1, toss 1 | 35 km south | Clear | Steady | 6 | 0 | 0"
  tab.click("Replay")
  expect logged(tab) == 1
  wait(6s)
  tab.reload()
  expect logged(tab) == 1 and tab.count(css(".lost")) == 0
}

test "the log has the newest flight first, and a new loft empties it" {
  tab = open_game(played_by_default(4, 5))
  expect logged(tab) == 20
  expect log_row(tab, 1)
    == "Season 4, Saltby Sands race | 73 km south-west | Overcast | 105° east | 0 | 4 | 2"
  expect log_row(tab, 20).starts_with("Season 1, toss 1 | ")
  tab.click("New loft")
  tab.click("Start over")
  expect logged(tab) == 0
}

test "a flight with no basket has no release point" {
  tab = open_game(after_waiting_for_strays())
  expect log_row(tab, 1).starts_with("Season 4, toss 4 | Strays only | Broken cloud | 95° east | ")
}

test "an older save has its last flight logged once it has landed, and says that it lost others" {
  tab = open_game(Game(2))
  toss = "Season 3, toss 1 | 49 km north-east | Clear | 25° east | 6 | 0 | 0"
  reload_with(tab, without_log(played_by_default(3, 1)))
  expect logged(tab) == 1 and log_row(tab, 1) == toss
  expect tab.has_text(css(".log"), "Earlier flights weren’t kept")

  reload_with(tab, without_log(flying_by_default(2, 3, 1)))
  expect logged(tab) == 0 and tab.has_text(css(".log"), "Earlier flights weren’t kept")
  tab.click("Skip to the end")
  expect logged(tab) == 1 and log_row(tab, 1) == toss
  expect tab.has_text(css(".log"), "Earlier flights weren’t kept")
}

test "the whole log fits a small phone" {
  tab = open_game(played_by_default(6, 5))
  tab.resize(320, 640)
  expect logged(tab) == 30 and not tab.overflows_horizontally(css("html, .log, .log tr, .log td"))
}
