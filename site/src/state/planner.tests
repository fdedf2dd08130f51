import random { Rng }
import test_tabs { BrowserTab, css, open_tab }
import ../helpers { open_game, text_of }
import ../rules/game { game_on }

with test_tabs

fn plan_shown(tab: BrowserTab) -> List<Text> {
  [
    ".panel h2",
    ".place-picker span",
    ".weather [aria-pressed=true]",
    ".bird-card:has(:checked) strong",
  ].map(selector => text_of(tab, selector))
}

fn change_the_plan(tab: BrowserTab, edit rng: Rng) {
  tab.click("Basket {["Needle", "Dandy", "Parson"][rng.below(3)]}")
  if tab.count(css(".place-picker")) == 0 { return }
  tab.click(Weather.all[1 + rng.below(2)].label)
  tab.type("Direction", "{rng.below(360)}")
  tab.type("Distance", "{20 + rng.below(40)}")
}

// Day 0 is a first visit, with no game saved yet.
test "a reload changes nothing about the plan, on any day" {
  set_time_limit(120s)
  day = each(0, 2, 5)
  tab = if day == 0 { open_tab("/") } else { open_game(game_on(2, day)) }
  var rng = random.new(day)
  for _ in 0..2 {
    before = plan_shown(tab)
    change_the_plan(tab, edit rng)
    planned = plan_shown(tab)
    tab.reload()
    expect plan_shown(tab) == planned and planned != before
  }
}
