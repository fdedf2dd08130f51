import ./game { Plan, played_by_default }
import ./geometry { Point }
import ./logbook { sum_up }

test "a bird's form has just the flights that it flew, with the trust that each left it with" {
  var game = played_by_default(1, 1)
  after_first = game.birds[0].trust
  for basket in [[2], [1]] {
    game.release(Plan { origin: game.log()[0].origin, weather: :overcast, basket })
    game.land()
    game.move_on()
  }

  lines = form_of(game, game.log().map(sum_up), 1)
  expect lines.map(it => (it.position, it.date.day, it.weather))
    == [(0, 1, :clear), (2, 3, :overcast)]
  expect lines.map(it => it.trust_after) == [after_first, game.birds[0].trust]
  expect after_first != game.birds[0].trust
}

test "a stray that comes home doesn't add to its record from the basket" {
  var game = played_by_default(1, 5)
  while game.date.season < 6 {
    game.open_season()
    game.release(Plan {
      origin: Point(60.0, 110.0),
      weather: Weather.all[game.date.day % 2 * 2],
      basket: [1],
    })

    game.land()
    game.move_on()
  }

  lines = form_of(game, game.log().map(sum_up), 1)
  (strays, basketed) =
    (lines.filter(it => it.outing.is_stray()), lines.filter(it => not it.outing.is_stray()))
  expect strays.any(it => it.outing.outcome == :home)
  expect Weather.all.all(it => homing_in(it, strays) == Homing { home: 0, basketed: 0 })
  expect Weather.all.sum(it => homing_in(it, lines).basketed) == basketed.size
}
