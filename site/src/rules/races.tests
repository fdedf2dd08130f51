import ../helpers/birds { scripted }

test "medals go by the clock, and a bird that's on the mark gets the better one" {
  // Eastmere is 76 km east of the loft, and 12 km south.
  race = race_of(2)
  expect (race.kilometers(), race.gold_minutes(), race.silver_minutes()) == (77, 79, 96)
  medals = [79, 80, 96, 97, 180].map(minutes => race.medal_for(scripted(1, minutes, :home)))
  expect medals == [:gold, :silver, :silver, :bronze, :bronze]
}

test "there's no medal for a boarder, or for a stray that wasn't in the basket" {
  expect race_of(2).medal_for(scripted(1, 130, :boarding(:finch))) is none

  var stray = scripted(1, 10, :home)
  stray.bird.whereabouts = :boarding(:finch)
  expect race_of(2).medal_for(stray) is none
}
