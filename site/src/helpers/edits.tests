// Saves that play can't reach today, since they've been edited or come from an older version.
import json
import ../rules/bird { Bird }
import ../rules/game { Game }
import ../rules/geometry { Point }

// The game's save, edited so that its first bird is still flying.
pub fn with_needle_at(game: Game, place: Point) -> Text {
  stray = Bird { ..game.birds[0], whereabouts: :flying(place) }
  json.encode(game).replace(json.encode(game.birds), json.encode([stray] + game.birds[1..]))
}

// The game as it would have been saved before there was a log.
pub fn without_log(game: Game) -> Text {
  (kept, some(_)) = json.encode(game).cut_text(`,"earlier_launches"`) else panic("it has no log")
  "{kept}}"
}

// The game as it would have been saved before birds looked for a roof at dusk.
pub fn without_roof_rule(game: Game) -> Text {
  json.encode(game).replace(`,"has_roof_rule":true`, "").replace(`,"has_roof_rule":false`, "")
}
