import ./game { Plan, played_by_default }
import ./logbook { sum_up }

test "a bird's form has just the flights that it flew, with the trust that each left it with" {
  var game = played_by_default(1, 1)
  after_first = game.birds[0].trust
  for basket in [[2], [1]] {
    game.release(Plan { origin: game.log()[0].origin, weather: :overcast, basket })
    game.land()
    game.move_on()
  }

  lines = form_of(game, game.log().map(sum_up), 1)
  expect lines.map(it => (it.position, it.date.day, it.weather))
    == [(0, 1, :clear), (2, 3, :overcast)]
  expect lines.map(it => it.trust_after) == [after_first, game.birds[0].trust]
  expect after_first != game.birds[0].trust
}
