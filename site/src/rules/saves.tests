import ../helpers/edits { with_strays_at, without_log }
import ../helpers/games {
  flown, flying_by_default, landed, moved_on, played_by_default, released, released_by_default,
  short_tosses_until,
}

test "an older save's flights end as they did, and birds look for a roof from its next release" {
  var game = played_by_default(4, 3, has_roof_rule: false)
  stray = game.birds[0].whereabouts
  expect stray is :flying(_) and stray.place().distance_to(loft).is_near(10.5, 0.05)

  game = landed(released_by_default(game))
  reloaded = read_game(json.encode(game)) else panic("it can't be read")
  expect reloaded.log().map(it => it.has_roof_rule) == List.filled(18, false) + [true]
  expect reloaded.log()[17].fly().journeys[0].outcome == stray
}

test "a save is refused if any of its places is over 5,000 km from the loft" (bearing: u16) {
  var game = flown(short_tosses_until(5, 1), Point(10.0, 130.0), :overcast, basket: [1])
  game = landed(released(game, Point(108.0, 120.0), :clear))
  launch = game.last_launch else panic("nothing was released")

  // A later flight puts that one back in the log, where the limit still holds.
  if each(false, true) {
    game.move_on()
    game = landed(released(game, Point(110.0, 110.0), :overcast, basket: []))
    expect game.log().last() != launch
  }

  // These are the stray in the loft, the stray as it set off, and the release point.
  places = [game.birds[0].whereabouts.place(), launch.birds[0].whereabouts.place(), launch.origin]
  saved = json.encode(game)
  for place in places {
    expect saved.count(json.encode(place)) == 1
    for distance in [4999.9, 5000.1, 1e300] {
      edited = saved.replace(json.encode(place), json.encode(loft.moved(F64(bearing), distance)))
      expect (read_game(edited) is not none) == (distance < 5000.0)
    }
  }
}

test "a save with a place just 5,000 km out is believed" {
  saved = json.encode(with_strays_at(short_tosses_until(2, 2), [Point(5104.0, 72.0)]))
  expect read_game(saved)?.birds[0].whereabouts == :flying(Point(5104.0, 72.0))
}

test "an older save has just its last flight logged, once that has landed, and logs the rest" {
  flying = flying_by_default(2, 3, 1)
  var game = read_game(without_log(flying)) else panic("it can't be read")
  expect game.log().is_empty() and game.has_lost_flights()
  game = moved_on(game)
  expect game.log().map(it => some(it)) == [flying.last_launch]
  expect read_game(without_log(played_by_default(3, 1))) == game

  game = landed(released(game, Point(108.0, 120.0), :clear, basket: [1]))
  expect game.log().map(it => it.date.day) == [1, 2] and game.has_lost_flights()
}

test "an older save has lost nothing if it had flown no more than once" {
  game = each(Game(2), flying_by_default(2, 1, 1), played_by_default(1, 1))
  expect read_game(without_log(game)) == game and not game.has_lost_flights()
}

test "a save isn't read if a logged flight has a bird twice" {
  game = short_tosses_until(1, 3)
  first = game.log()[0]
  twice = json.encode([first.birds[0]] + first.birds)
  expect read_game(json.encode(game).replace(json.encode(first.birds), twice)) is none
}

test "a save isn't read if a retired bird is too far out, listed twice or still in the loft" {
  var game = played_by_default(1, 5)
  game.retire(1)
  needle = game.retired[0]
  far = Bird { ..needle, whereabouts: :flying(Point(5105.0, 72.0)) }
  damaged: List<Bird> = each([far], [needle, needle], [game.birds[0]], [Bird { ..needle, id: 7 }])
  saved = json.encode(game)
  expect read_game(saved) == game
  expect read_game(saved.replace(json.encode(game.retired), json.encode(damaged))) is none
}
