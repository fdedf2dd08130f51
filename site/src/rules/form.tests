import random
import ../helpers/games { flown, played_by_default }
import ../helpers/random_play { play_at_random }
import ./bird { Whereabouts }
import ./geometry { Point }
import ./logbook { sum_up }

test "a bird's form has just the flights that it flew, with the trust that each left it with" {
  var game = played_by_default(1, 1)
  after_first = game.birds[0].trust
  for basket in [[2], [1]] {
    game = flown(game, game.log()[0].origin, :overcast, basket: basket)
  }

  lines = form_of(game, game.log().map(sum_up), 1)
  expect lines.map(it => (it.position, it.date.day, it.weather))
    == [(0, 1, :clear), (2, 3, :overcast)]
  expect lines.map(it => it.trust_after) == [after_first, game.birds[0].trust]
  expect after_first != game.birds[0].trust
}

test "a stray that comes home doesn't add to its record from the basket" {
  var game = played_by_default(1, 5)
  while game.date.season < 6 {
    game.open_season()
    game = flown(game, Point(60.0, 110.0), Weather.all[game.date.day % 2 * 2], basket: [1])
  }

  lines = form_of(game, game.log().map(sum_up), 1)
  (strays, basketed) =
    (lines.filter(it => it.outing.is_stray()), lines.filter(it => not it.outing.is_stray()))
  expect strays.any(it => it.outing.outcome == :home)
  expect Weather.all.all(it => homing_in(it, strays) == Homing { home: 0, basketed: 0 })
  expect Weather.all.sum(it => homing_in(it, lines).basketed) == basketed.size
}

// What a fancier would have written down about one bird, from the loft, as a flight landed.
data Note {
  id: Int,
  date: Date,
  weather: Weather,
  was_stray: Bool,
  place: Whereabouts,
  points: Int,
  before: Trust,
  after: Trust,
}

fn notes_on(before: Game, after: Game) -> List<Note> {
  launch = before.last_launch else panic("nothing was released")
  launch.birds.map(flier => {
    (some(was), some(now)) =
      (before.bird(flier.id), after.bird(flier.id)) else panic("a bird was lost")
    Note {
      id: flier.id,
      date: before.date,
      weather: launch.weather,
      was_stray: was.whereabouts != :home,
      place: now.whereabouts,
      points: now.points - was.points,
      before: was.trust,
      after: now.trust,
    }
  })
}

fn note_from(line: FormLine) -> Note {
  Note {
    id: line.outing.bird.id,
    date: line.date,
    weather: line.weather,
    was_stray: line.outing.is_stray(),
    place: line.outing.outcome,
    points: line.outing.medal?.points else 0,
    before: line.outing.bird.trust,
    after: line.trust_after,
  }
}

test "at the end of any game, every card and mark agrees with notes that were made on the day" (
  seed: u32,
) {
  set_time_limit(120s)
  var game = Game(seed), rng = random.new(seed), notes = List<Note>()
  while game.stage != :finished {
    before = game
    play_at_random(edit game, edit rng)
    if before.stage == :flying { notes += notes_on(before, game) }
  }

  summaries = game.log().map(sum_up)
  expect game.ever_kept().sum(bird => bird.points) == game.points()
  for bird in game.ever_kept() {
    own = notes.filter(note => note.id == bird.id)
    expect form_of(game, summaries, bird.id).map(note_from) == own
    for season in 1..=6 {
      for i, mark in marks_of(summaries, Season(season), bird.id) {
        expect mark
          == match own.first_where(it => (it.date.season, it.date.day) == (season, i + 1))?.place {
            none => Mark.not_flown
            some(:home) => :home
            some(:flying(_)) => :flying
            some(:boarding(_)) => :boarding
          }
      }
    }
  }
}
