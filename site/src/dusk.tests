// Birds that are still in the air at dusk, in games that take every default move.
import test_tabs { BrowserTab, css }
import ./helpers/edits { without_roof_rule }
import ./helpers/games { flying_by_default, journey_of, moved_on, played_by_default }
import ./helpers/map { click_map, overlay_or_air_at }
import ./helpers/page { open_game, reload_with, saved_game, text_of }
import ./helpers/panels { card_line, listed, log_row, seek_minute, show_card }
import ./rules/county { Host, loft }
import ./rules/game { Game }
import ./rules/geometry { Point }
import ./rules/journey { Journey }

with test_tabs

fn place_at_dusk(journey: Journey) -> Point {
  journey.steps[179].place.moved(journey.steps[179].heading, 1.0)
}

// Opens a game, lands its flight and follows one of its birds.
fn open_at_dusk(game: Game, name: Str) -> BrowserTab {
  tab = open_game(game)
  tab.click("Skip to the end")
  tab.click("Follow {name}")
  tab
}

fn followed_entry(tab: BrowserTab, list: Str) -> Text {
  text_of(tab, "{list} [aria-pressed=true] :is(small, .medal)")
}

fn race_record(tab: BrowserTab, season: Int) -> Text {
  text_of(tab, ".races li:nth-child({season}) :is(small, .score)")
}

test "a bird that's in sight of the loft at dusk is home, and can go in the next basket" {
  set_time_limit(120s)
  game = flying_by_default(2, 4, 3)
  expect place_at_dusk(journey_of(game, "Needle")).distance_to(loft).to_fixed(1) == "10.5"
  tab = open_game(game)
  seek_minute(tab, 179)
  expect listed(tab, "#home").size == 5 and listed(tab, "#flying") == ["Needle"]

  tab.click("Skip to the end")
  tab.click("Follow Needle")
  expect listed(tab, "#home")[5..] == ["Needle"] and followed_entry(tab, "#home") == "180 min"
  expect tab.texts(css(".says")).map(it => Text(it.cut(' ').0)) == ["47°", "43°", "88°"]
  expect text_of(tab, ".report .trust") == "20 → 20% | 17 → 17% | 63 → 63%"
  expect text_of(tab, ".report p") == "It now knows Nine Maidens."
  expect log_row(tab, 1).ends_with(" | 6 | 0 | 0")
  tab.click("Plan the next toss")
  expect tab.is_checked("Basket Needle") and tab.is_visible("Release 6 birds")
}

test "an entrant that comes within sight in its last minute takes bronze, even under cloud" {
  set_time_limit(120s)
  game = flying_by_default(23, 4, 5)
  marigold = journey_of(game, "Marigold")
  expect marigold.steps[179].place.distance_to(loft).to_fixed(2) == "15.25"
  expect place_at_dusk(marigold).distance_to(loft).to_fixed(2) == "14.95"

  tab = open_at_dusk(game, "Marigold")
  expect text_of(tab, ".heading p").ends_with("overcast")
  expect followed_entry(tab, "#home") == "180 min | 1" and listed(tab, "#flying").size == 5
  expect text_of(tab, ".report .trust") == "86 → 83% | 9 → 12% | 5 → 5%"
  expect text_of(tab, ".report p") == "It now knows Lime Kilns."
  expect text_of(tab, "#points") == "41"
  expect race_record(tab, 4) == "1 of 6 home | 1 point"
}

test "a bird that came near the loft earlier, but isn't in sight of it at dusk, is still flying" {
  set_time_limit(120s)
  game = flying_by_default(49, 3, 5)
  marigold = journey_of(game, "Marigold")
  expect marigold.steps[144].place.distance_to(loft).to_fixed(1) == "13.1"
  expect place_at_dusk(marigold).distance_to(loft).to_fixed(2) == "15.65"

  tab = open_at_dusk(game, "Marigold")
  expect followed_entry(tab, "#flying") == "16 km out"
  expect race_record(tab, 3) == "5 of 6 home | 8 points"
}

test "a bird that's in sight of a neighbor's loft at dusk boards there, and sets off from there" {
  set_time_limit(120s)
  game = flying_by_default(13, 6, 1)
  tansy = journey_of(game, "Tansy")
  expect place_at_dusk(tansy).distance_to(Host.bassi.place()).to_fixed(1) == "12.4"

  tab = open_at_dusk(game, "Tansy")
  expect followed_entry(tab, "#boarding") == "Mr Bassi’s"
  expect text_of(tab, ".report .trust") == "5 → 7% | 90 → 88% | 5 → 5%"
  expect saved_game(tab).bird(tansy.bird.id)?.known == tansy.bird.known
  expect log_row(tab, 1).ends_with(" | 5 | 0 | 1")
  tab.click("Plan the next toss")
  tab.click("Release 5 birds")
  expect journey_of(saved_game(tab), "Tansy").steps[0].place == Host.bassi.place()
}

test "a stray that's in sight of the loft at dusk is home, but that isn't counted in its record" {
  set_time_limit(120s)
  game = flying_by_default(5, 6, 3)
  expect place_at_dusk(journey_of(game, "Tansy")).distance_to(loft).to_fixed(1) == "11.8"
  tab = open_game(game)
  show_card(tab, "Tansy")
  record = text_of(tab, ".weather-record dd")
  tab.click("Close")

  tab.click("Skip to the end")
  show_card(tab, "Tansy")
  expect card_line(tab, 1).starts_with("Season 6, toss 3 As a stray | Clear | Home, 180 min | ")
  expect text_of(tab, ".weather-record dd") == record
}

test "the trace to a roof is drawn only at dusk, and a click on it follows that bird" {
  set_time_limit(120s)
  game = flying_by_default(23, 4, 5)
  halfway = place_at_dusk(journey_of(game, "Marigold")).toward(loft, 0.5)
  tab = open_at_dusk(game, "Marigold")
  expect overlay_or_air_at(tab, halfway).a == 255
  seek_minute(tab, 179)
  expect overlay_or_air_at(tab, halfway).a < 255

  seek_minute(tab, 180)
  tab.click("Follow Needle")
  click_map(tab, halfway)
  expect tab.attribute("Follow Marigold", "aria-pressed") == "true"
}

test "an older save's log and cards still have the night that a bird spent out, within sight" {
  set_time_limit(120s)
  tab = open_game(Game(2))
  reload_with(tab, without_roof_rule(played_by_default(4, 5, has_roof_rule: false)))
  for step in ["Begin season 5", "Release 6 birds", "Skip to the end"] { tab.click(step) }
  expect log_row(tab, 2).ends_with(" | 0 | 5 | 1") and log_row(tab, 4).ends_with(" | 5 | 1 | 0")

  tab.click("Season 4, toss 3")
  expect text_of(tab, "#flying :is(strong, small)") == "Needle | 11 km out"
  show_card(tab, "Needle")
  expect tab.count(css(".form-card .stray")) == 2
  expect card_line(tab, 2)
    == "Season 4, Saltby Sands race As a stray | Overcast | Still flying | 26/25/49 | silent | 45° | 109°"
  expect card_line(tab, 4).starts_with("Season 4, toss 3 | Clear | Still flying | 20/17/63 | ")
}

test "a bird that's just out of sight of the loft at dusk is shown in tenths, even from the log" {
  set_time_limit(120s)
  game = flying_by_default(198, 3, 5)
  expect place_at_dusk(journey_of(game, "Tansy")).distance_to(loft).to_fixed(3) == "15.096"
  tab = open_at_dusk(game, "Tansy")
  expect followed_entry(tab, "#flying") == "15.1 km out"
  for step in ["On to the winter", "Season 3, Scarth Pass race"] { tab.click(step) }
  expect tab.is_visible("A past flight") and followed_entry(tab, "#flying") == "15.1 km out"
}

// What the basket and the loft book say of a bird that's away.
fn whereabouts_shown(tab: BrowserTab, name: Str) -> List<Text> {
  [
    text_of(tab, ".bird-card:has([aria-label='Basket {name}']) small"),
    text_of(tab, ".birds tr:has([aria-label='{name}’s form card']) > :last-child"),
  ]
}

test "the tenths are rounded up, in the basket and the book too, but not in the next day's flight" {
  set_time_limit(120s)
  game = flying_by_default(667, 6, 2)
  expect place_at_dusk(journey_of(game, "Tansy")).distance_to(loft).to_fixed(3) == "15.005"
  tab = open_at_dusk(game, "Tansy")
  expect text_of(tab, "#flying :is(strong, small)") == "Tansy | 15.1 km out | Parson | 76 km out"
  tab.click("Plan the next toss")
  expect whereabouts_shown(tab, "Tansy") == List.filled(2, "Still flying, 15.1 km north")

  tab.click("Release 4 birds")
  seek_minute(tab, 0)
  expect followed_entry(tab, "#flying") == "15 km out"
}

test "a stray that would be rounded down to 15 km can be shown as 15.5" {
  set_time_limit(120s)
  game = flying_by_default(461, 4, 1)
  expect place_at_dusk(journey_of(game, "Tansy")).distance_to(loft).to_fixed(3) == "15.415"
  tab = open_at_dusk(game, "Tansy")
  tab.click("Plan the next toss")
  expect whereabouts_shown(tab, "Tansy") == List.filled(2, "Still flying, 15.5 km north-east")
}

test "the next day's plan has a boarder at its host's, and a click on it there just moves the pin" {
  set_time_limit(120s)
  tab = open_at_dusk(flying_by_default(13, 6, 1), "Tansy")
  expect text_of(tab, ".report p")
    == "It will set off from Mr Bassi’s at the next release, unless winter comes first."
  tab.click("Plan the next toss")
  expect text_of(tab, ".remark").starts_with("“Strays set off again with the next release")
  expect whereabouts_shown(tab, "Tansy") == List.filled(2, "Boarding at Mr Bassi’s")
  click_map(tab, Host.bassi.place())
  expect text_of(tab, "#distance") == "87 km east"

  // A click on a past flight's map isn't part of the plan.
  tab.click("Last flight")
  click_map(tab, Point(74.0, 112.0))
  tab.click("Back to today")
  expect text_of(tab, "#distance") == "87 km east"
}

test "a day of waiting for a boarder has weather, but no release point" {
  set_time_limit(120s)
  tab = open_game(moved_on(flying_by_default(13, 6, 1)))
  for name in ["Needle", "Admiral", "Marigold", "Dandy", "Parson"] { tab.click("Basket {name}") }
  tab.click("Wait for the strays")
  expect text_of(tab, ".heading > *") == "Toss 2 of 4 | clear"
  tab.click("Skip to the end")
  expect text_of(tab, "#clock") == "Dusk"
  expect text_of(tab, "#flying :is(strong, small)") == "Tansy | 140 km out"
  expect log_row(tab, 1) == "Season 6, toss 2 | Strays only | Clear | 182° west | 0 | 1 | 0"
}
