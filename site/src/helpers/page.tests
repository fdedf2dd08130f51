// Opening the page on a game, changing and reading its save, and what works on any element.
import json
import test_tabs { BrowserTab, css, open_blank_tab }
import ../rules/game { Game }

// Opens the page on a saved game. Few frames are drawn, since each takes real time.
pub fn open_game(game: Game, has_touch_screen: Bool = false) -> BrowserTab {
  tab = open_blank_tab()
  if has_touch_screen { tab.add_touch_screen() }
  tab.resize(1366, 768)
  tab.set_frame_rate(2)
  tab.visit("/")
  reload_with(tab, json.encode(game))
  tab
}

// The page hears of these two as it would of another tab's move.
pub fn put_save(tab: BrowserTab, text: Str) { tab.store(:local, "game", text) }

pub fn put_game(tab: BrowserTab, game: Game) { put_save(tab, json.encode(game)) }

pub fn reload_with(tab: BrowserTab, save: Str) {
  put_save(tab, save)
  tab.reload()
}

pub fn saved_text(tab: BrowserTab) -> Text {
  tab.stored(:local, "game") else panic("nothing was saved")
}

pub fn saved_game(tab: BrowserTab) -> Game { json.decode<Game>(saved_text(tab)) }

pub fn text_of(tab: BrowserTab, selector: Str) -> Text { tab.texts(css(selector)).join(" | ") }

// A click or a tap, in pixels from an element's top left corner.
pub fn press_at(tab: BrowserTab, selector: Str, x: F64, y: F64, is_by_touch: Bool = false) {
  if is_by_touch {
    tab.finger_down(css(selector), x, y)
    tab.finger_up()
  } else {
    tab.point_at(css(selector), x, y)
    tab.pointer_down()
    tab.pointer_up()
  }
}
