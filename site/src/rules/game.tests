import json
import random
import ../helpers/games {
  everyone, finished_after_retiring, flown, flying_by_default, landed, played_by_default,
  short_tosses_until, winter_after_short_tosses,
}
import ../helpers/random_play { Move, play, play_at_random }
import ./county { Landmark }
import ./saves { read_game }

const south = Point(108.0, 120.0)

test "only the birds in the basket fly and learn, and they learn just once" {
  var game = Game(2)
  game.release(Plan { origin: south, weather: :clear, basket: [1, 1, 99] })
  expect game.stage == :flying and game.birds == founders()
  game.land()
  expect game.birds[0].known == [:pedlars_oak, :harrow_mill] and game.birds[1..] == founders()[1..]
  expect landed(game) == game
}

test "a flight is logged as it lands, and only once" {
  var game = flying_by_default(2, 1, 2)
  expect game.log().map(it => it.date.day) == [1]
  for _ in 0..2 {
    game.land()
    expect game.log().map(it => it.date.day) == [1, 2] and game.log().last() == game.last_launch
  }
}

test "an empty basket isn't a flight" {
  var game = Game(2)
  game.release(Plan { origin: south, weather: :clear, basket: [] })
  expect game == Game(2)
}

test "the van keeps enough petrol for the season's last tosses, and is filled in winter" {
  var game = Game(2)
  far = Point(4.0, 72.0)
  expect game.reach() == 140 and game.within_reach(far) == far
  game = flown(game, far, :clear)
  expect (game.petrol, game.reach()) == (100, 60)
  expect game.within_reach(far).distance_to(Point(44.0, 72.0)) < 1e-9
  for _ in 0..3 { game = flown(game, far, :clear) }
  expect game.petrol == 0
  game = flown(game, far, :clear)
  expect game.stage == :winter and game.petrol == 200
}

test "a toss that's too near or too far is charged for where it really starts" {
  var game = flown(Game(2), Point(105.0, 72.0), :clear)
  expect game.petrol == 180
  game = flown(game, Point(900.0, 72.0), :clear)
  expect game.petrol == 40
}

expect RaceResult { entered: 5, medals: [:gold, :bronze, :silver, :bronze] }.points() == 7
expect [Game(2).drift, Game(3).drift] == [:east, :west]

test "a toss can't start on the loft's own roof" {
  expect Game(2).within_reach(loft).distance_to(loft).is_near(20.0, 1e-9)
}

test "a stray flies on the next day without being basketed" {
  game = flown(short_tosses_until(5, 1), Point(10.0, 130.0), :overcast, basket: [1])
  expect game.birds[0].whereabouts != :home
  expect game.launch(Plan { origin: south, weather: :clear, basket: [] }).birds == [game.birds[0]]
}

test "a race is flown from the club's place in the club's weather, and it alone scores" {
  var game = short_tosses_until(2, 5)
  before = game.points()
  expect game.results.size == 1
  game.release(Plan { origin: south, weather: :clear, basket: [1, 2] })
  expect game.last_launch?.origin == Point(180.0, 84.0) and game.last_launch?.weather == :overcast
  game.land()
  expect game.results[1].entered == 2 and game.points() > before
  expect game.points() == game.birds.sum(bird => bird.points)
}

test "a winter has three eggs, and each needs a perch and a grown pair" {
  var game = winter_after_short_tosses()
  game.breed(2, 1)
  game.breed(1, 3)
  expect game.birds.size == 6
  game.breed(1, 2)
  game.breed(7, 2)
  expect game.birds.size == 7
  game.breed(1, 2)
  game.breed(1, 2)
  expect everyone(game) == [1, 2, 3, 4, 5, 6, 7, 8]
  game.retire(3)
  game.retire(4)
  game.breed(1, 2)
  game.breed(1, 2)
  expect everyone(game) == [1, 2, 5, 6, 7, 8, 9]
  expect game.birds[4..].map(bird => bird.sex) == [:hen, :cock, :hen]
}

test "a chick's compass is true when its first season opens, and goes off as the pole moves" {
  var game = flown(short_tosses_until(3, 5), south, :clear)
  game.breed(1, 2)
  game.open_season()
  errors = game.birds.map(bird => bird.compass_error(game.declination()))
  expect errors == [65, 65, 65, 65, 65, 65, 0]

  // The pole moves 50° in the five days of the fourth season.
  game = flown(game, south, :clear)
  expect game.birds[6].compass_error(game.declination()) == 10
}

test "the last grown hen can't be retired, and nor can anyone during a season" {
  var game = winter_after_short_tosses()
  game.breed(1, 2)
  for id in [1, 3, 5, 7] { game.retire(id) }
  expect everyone(game) == [2, 4, 5, 6, 7]
  game.open_season()
  game.retire(2)
  expect game.birds.size == 5
}

test "a retired bird stays on record, and can't fly, breed or be retired again" {
  var game = winter_after_short_tosses()
  needle = game.birds[0]
  for _ in 0..2 { game.retire(1) }
  game.breed(1, 2)
  expect game.retired == [needle] and everyone(game) == [2, 3, 4, 5, 6]
  game.open_season()
  expect game.launch(Plan { origin: south, weather: :clear, basket: [1] }).birds.is_empty()
}

test "the pride of the loft is the top scorer, retired or not, and the elder on a tie" {
  expect Game(2).pride() is none
  expect finished_after_retiring().pride()?.name == "Marigold"

  // All six have three points.
  var game = played_by_default(1, 5)
  game.retire(each(1, 2))
  expect game.birds.all(bird => bird.points == 3) and game.pride()?.name == "Needle"
}

const late_starts = [
  short_tosses_until(1, 1), winter_after_short_tosses(), short_tosses_until(4, 3),
  short_tosses_until(6, 4),
]

test "whatever is played, the loft agrees with the roll call, and can be saved" (
  start: u8,
  moves: List<Move>,
) {
  var game = late_starts[start % 4]
  for move in moves {
    play(edit game, move)
    expect 2 <= game.birds.size <= perches and game.petrol >= 0
    if game.stage is :winter | :finished {
      expect game.birds.all(bird => bird.whereabouts == :home)
    }

    if game.stage != :landed { continue }
    roll = (game.last_launch else panic("nothing was released")).fly().roll_call(180)
    for bird in game.birds {
      lines = (roll.home + roll.flying + roll.boarding).filter(entry => entry.id == bird.id)
      expect lines.size <= 1 and bird.whereabouts == (lines.first()?.whereabouts else :home)
    }
  }

  expect read_game(json.encode(game)) == game
}

// The claims say nothing of a move that panics, or of a game that can't be read back or finished.
test "any game can be played to its end, and reloaded after every move" (seed: u32) {
  set_time_limit(120s)
  var game = Game(seed), rng = random.new(seed), days_luck = Set<Int>()
  for _ in 0..1000 {
    play_at_random(edit game, edit rng)
    expect read_game(json.encode(game)) == game
    expect 0 <= game.petrol <= 200
    expect Set.of(game.birds.map(bird => bird.name)).size == game.birds.size
    if game.stage == :flying and game.last_launch is some(launch) {
      days_luck.add(launch.seed)
      expect launch.origin.distance_to(loft) > 19.999
    }

    if game.stage == :finished { break }
  }

  // No two of its thirty flights have the same luck.
  expect game.stage == :finished and game.results.size == 6 and days_luck.size == 30
  expect game.log().map(it => it.date.season * 5 + it.date.day) == List.filled_by(30, i => i + 6)
  expect not game.has_lost_flights()
}

test "a saved flight isn't read unless its birds are the loft's own, once each, strays and all" {
  var game = flown(short_tosses_until(5, 1), Point(10.0, 130.0), :overcast, basket: [1])
  game.release(Plan { origin: south, weather: :clear, basket: [2] })
  launch = game.last_launch else panic("nothing was released")
  [stray, flier] = launch.birds else panic("there should be a stray and one other")

  saved = json.encode(game)
  expect json.try_decode<Game>(saved) == game
  damaged: Launch? = each(
    none,
    some(Launch { ..launch, birds: [stray, flier, flier] }),
    some(Launch { ..launch, birds: [flier] }),
    some(Launch { ..launch, birds: [stray, Bird { ..flier, known: Landmark.all }] }),
    some(Launch { ..launch, date: Date { ..launch.date, day: 5 } }),
  )
  expect json.try_decode<Game>(saved.replace(json.encode(launch), json.encode(damaged))) is none
}

// Retires the poorest map-readers to make room, and breeds from the best.
fn Game.breed_for_landmarks(edit self) {
  for _ in 0..eggs_per_winter {
    ranked = @birds.sorted_by(bird => bird.keenness.landmarks + bird.first_season)
    if not @can_hatch() {
      @retire(ranked.first_where(bird => @can_retire(bird))?.id else 0)
    }

    grown = @birds.filter(bird => not @is_chick(bird)).sorted_by(bird => bird.keenness.landmarks)
    hen = grown.last_where(bird => bird.sex == :hen)?.id else 0
    @breed(hen, grown.last_where(bird => bird.sex == :cock)?.id else 0)
  }
}

fn play_through(seed: u32, teaches_course: Bool, breeds: Bool) -> Game {
  var game = Game(seed)
  while game.stage != :finished {
    game =
      flown(game, if teaches_course { race_of(game.date.season).place() } else { south }, :clear)
    if breeds and game.stage == :winter { game.breed_for_landmarks() }
    game.open_season()
  }

  game
}

// Any one game is partly luck, so this compares the averages of ten.
test "the pole ruins a neglected loft, and training and breeding each help" {
  set_time_limit(120s)
  seeds = List.filled_by(10, i => u32(i))
  neglected = seeds.map(seed => play_through(seed, false, false))
  expect neglected.all(game => game.results[0].medals.size == 6)
  expect neglected.all(game => game.results[5].medals.size <= 1)

  trained = seeds.sum(seed => play_through(seed, true, false).points()) / 10
  bred = seeds.sum(seed => play_through(seed, true, true).points()) / 10
  expect neglected.sum(game => game.points()) / 10 + 10 <= trained
  expect trained + 25 <= bred
}
