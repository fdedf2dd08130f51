import test_tabs
import ../helpers/games { short_tosses_until }
import ../helpers/page { open_game, text_of }
import ../rules/calendar { Day, Drift, Season }

test "the neighbor's compass moves on season 2's second toss, and not its first" with test_tabs {
  (day, pole) = each((1, "Steady"), (2, "Swung 5° east"))
  tab = open_game(short_tosses_until(2, day))
  expect text_of(tab, "#pole") == pole
  expect text_of(tab, ".remark").contains("my compass has begun to fall out") == (day == 2)
}

test "on no day does the neighbor speak of the compass or the pole while it's steady" {
  date = Date { season: Season(each(1..=6)), day: Day(each(1..=5)) }
  words = tip_for(date, each(0, 1)).lower_ascii()
  if ["compass", "needle", "north", "pole"].any(word => words.contains(word)) {
    expect Drift.all.all(drift => drift.declination(date) != 0)
  }
}
