import ./game { Plan, everyone, game_on }

// The game's save, edited so that its first bird is still flying.
pub fn with_needle_at(game: Game, place: Point) -> Text {
  stray = Bird { ..game.birds[0], whereabouts: :flying(place) }
  json.encode(game).replace(json.encode(game.birds), json.encode([stray] + game.birds[1..]))
}

test "a save is refused if any of its places is over 5,000 km from the loft" (bearing: u16) {
  var game = game_on(5, 1)
  game.release(Plan { origin: Point(10.0, 130.0), weather: :overcast, basket: [1] })
  game.land()
  game.move_on()
  game.release(Plan { origin: Point(108.0, 120.0), weather: :clear, basket: everyone(game) })
  game.land()
  launch = game.last_launch else panic("nothing was released")

  // These are the stray in the loft, the stray as it set off, and the release point.
  places = [game.birds[0].whereabouts.place(), launch.birds[0].whereabouts.place(), launch.origin]
  saved = json.encode(game)
  for place in places {
    expect saved.count(json.encode(place)) == 1
    for distance in [4999.9, 5000.1, 1e300] {
      edited = saved.replace(json.encode(place), json.encode(loft.moved(F64(bearing), distance)))
      expect (read_game(edited) is not none) == (distance < 5000.0)
    }
  }
}

test "a save with a place just 5,000 km out is believed" {
  saved = with_needle_at(game_on(2, 2), Point(5104.0, 72.0))
  expect read_game(saved)?.birds[0].whereabouts == :flying(Point(5104.0, 72.0))
}
