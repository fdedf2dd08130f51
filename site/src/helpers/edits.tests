// Saves that play can't reach today, since they've been edited or come from an older version.
import json
import ../rules/bird { Bird }
import ../rules/game { Game }
import ../rules/geometry { Point }

// The game, once its save has been edited to have these birds.
pub fn with_birds(game: Game, birds: List<Bird>) -> Game {
  json.decode<Game>(json.encode(game).replace(json.encode(game.birds), json.encode(birds)))
}

// Its first birds are still flying, one at each place. Needle is the first of the founders.
pub fn with_strays_at(game: Game, places: [Point]) -> Game {
  var birds = game.birds
  for i, place in places { birds[i].whereabouts = :flying(place) }
  with_birds(game, birds)
}

// The game as it would have been saved before there was a log.
pub fn without_log(game: Game) -> Text {
  (kept, some(_)) = json.encode(game).cut_text(`,"earlier_launches"`) else panic("it has no log")
  "{kept}}"
}

// The game as it would have been saved before birds looked for a roof at dusk.
pub fn without_roof_rule(game: Game) -> Text {
  json.encode(game).replace(`,"has_roof_rule":true`, "").replace(`,"has_roof_rule":false`, "")
}
