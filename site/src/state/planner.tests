import random { Rng }
import test_tabs { BrowserTab, css, open_tab }
import ../helpers/games { short_tosses_until }
import ../helpers/page { open_game, text_of }

with test_tabs

fn plan_shown(tab: BrowserTab) -> List<Text> {
  [
    ".panel h2",
    ".place-picker span",
    ".weather [aria-pressed=true]",
    ".bird-card:has(:checked) strong",
  ].map(selector => text_of(tab, selector))
}

fn change_the_plan(tab: BrowserTab, edit rng: Rng) {
  tab.click("Basket {["Needle", "Dandy", "Parson"][rng.below(3)]}")
  if tab.count(css(".place-picker")) == 0 { return }
  tab.click(Weather.all[1 + rng.below(2)].label)
  tab.type("Direction", "{rng.below(360)}")
  tab.type("Distance", "{20 + rng.below(40)}")
}

// Day 0 is a first visit, with no game saved yet.
test "a reload changes nothing about the plan, on any day" {
  set_time_limit(120s)
  day = each(0, 2, 5)
  tab = if day == 0 { open_tab("/") } else { open_game(short_tosses_until(2, day)) }
  var rng = random.new(day)
  for _ in 0..2 {
    before = plan_shown(tab)
    change_the_plan(tab, edit rng)
    planned = plan_shown(tab)
    tab.reload()
    expect plan_shown(tab) == planned and planned != before
  }
}

test "the pin and the basket last through a season's tosses, and the weather for good" {
  made = Choices {
    date: Date { season: 2, day: 2 },
    pin: Point(60.0, 110.0),
    weather: :overcast,
    resting: [4],
  }

  expect made.carried_to(Date { season: 2, day: 4 }) == made
  date = each(Date { season: 2, day: 5 }, Date { season: 3, day: 2 })
  expect made.carried_to(date) == Choices { date, weather: :overcast }
}

test "a new loft has a new plan, and another tab shows the same one" {
  tab = open_game(short_tosses_until(1, 1))
  fresh = plan_shown(tab)
  other = open_tab("/")
  var rng = random.new(1)
  change_the_plan(tab, edit rng)
  expect plan_shown(other) == plan_shown(tab) and plan_shown(tab) != fresh
  other.click("New loft")
  other.click("Start over")
  expect plan_shown(tab) == fresh
}

test "a flight can be planned even if the browser won't save anything" {
  tab = open_game(short_tosses_until(2, 1))
  tab.set_storage_full(true)
  tab.click("Basket Dandy")
  tab.click("Overcast")
  tab.click("Release 5 birds")
  expect text_of(tab, ".heading p") == "46 km east, overcast"
}

test "a saved plan whose pin is over 5,000 km out gives way to a new one" {
  tab = open_game(short_tosses_until(1, 1))
  for (x, shown) in [(5104.0, "140 km east"), (5105.0, "35 km south")] {
    tab.store(:local, "plan", json.encode(Choices { pin: Point(x, 72.0) }))
    tab.reload()
    expect text_of(tab, "#distance") == shown
  }
}
