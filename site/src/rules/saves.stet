// Which saved games are believed. One that's been edited is, so long as its places can be shown.
import json
import ./bird { Bird }
import ./county { loft }
import ./game { Game }
import ./geometry { Point }

// In a season of real play, a stray gets about 1,000 km out at most.
const farthest_place = 5000.0

pub fn is_believable(place: Point) -> Bool { place.distance_to(loft) <= farthest_place }

pub fn read_game(text: Str) -> Game? {
  game = try json.try_decode<Game>(text)
  if has_believable_places(game) { game } else { none }
}

fn has_believable_places(game: Game) -> Bool {
  are_believable(game.ever_kept())
    and game.launches().all(launch => is_believable(launch.origin) and are_believable(launch.birds))
}

fn are_believable(birds: [Bird]) -> Bool {
  birds.all(bird => is_believable(bird.whereabouts.place()))
}
