// Reading and pressing the parts of the page that several files test.
import test_tabs { BrowserTab, css }
import ./page { text_of }

pub const minute_slider = "Minutes since the release"

pub fn seek_minute(tab: BrowserTab, minute: Int) { tab.type(minute_slider, "{minute}") }

pub fn listed(tab: BrowserTab, list: Str) -> List<Text> { tab.texts(css("{list} li strong")) }

pub fn logged(tab: BrowserTab) -> Int { tab.count(css(".log tbody tr")) }

// The rows are numbered from 1, which is the newest.
pub fn log_row(tab: BrowserTab, number: Int) -> Text {
  text_of(tab, ".log tbody tr:nth-child({number}) > *")
}

pub fn show_card(tab: BrowserTab, name: Str) { tab.click(css(".identity button", text: name)) }

pub fn line_count(tab: BrowserTab) -> Int { tab.count(css(".form-card tbody tr")) }

// The lines are numbered from 1, which is the newest.
pub fn card_line(tab: BrowserTab, number: Int) -> Text {
  text_of(tab, ".form-card tbody tr:nth-child({number}) > *")
}

pub fn choose_line(tab: BrowserTab, flight: Str) {
  tab.click(css(".form-card button", text: flight))
}

pub fn retire(tab: BrowserTab, name: Str) {
  tab.click("Retire {name}")
  tab.click("Retire")
}
