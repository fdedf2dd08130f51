// Opening the page on a game, and reading what it has saved.
import json
import test_tabs { BrowserTab, css, open_blank_tab }
import ../rules/game { Game }

// Opens the page on a saved game. Few frames are drawn, since each takes real time.
pub fn open_game(game: Game, has_touch_screen: Bool = false) -> BrowserTab {
  tab = open_blank_tab()
  if has_touch_screen { tab.add_touch_screen() }
  tab.resize(1366, 768)
  tab.set_frame_rate(2)
  tab.visit("/")
  tab.store(:local, "game", json.encode(game))
  tab.reload()
  tab
}

pub fn saved_game(tab: BrowserTab) -> Game {
  json.decode<Game>(tab.stored(:local, "game") else panic("nothing was saved"))
}

pub fn text_of(tab: BrowserTab, selector: Str) -> Text { tab.texts(css(selector)).join(" | ") }
