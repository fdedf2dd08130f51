// Games for tests to start from, and the moves that lead to them.
import ../rules/county { loft }
import ../rules/flight { Flight }
import ../rules/game { Game, Plan }
import ../rules/geometry { Point }
import ../rules/journey { Journey }
import ../rules/races { race_of }
import ../rules/saves { read_game }
import ../rules/sky { Weather }
import ./edits { without_roof_rule }

pub fn everyone(game: Game) -> List<Int> { game.birds.map(bird => bird.id) }

// Every bird goes, unless there's a `basket`.
pub fn released(
  take game: Game,
  origin: Point,
  weather: Weather,
  basket: List<Int>? = none,
) -> Game {
  game.release(Plan { origin, weather, basket: basket else everyone(game) })
  game
}

pub fn landed(take game: Game) -> Game {
  game.land()
  game
}

// Lands the flight that's in the air, and goes on to the next day or the winter.
pub fn moved_on(take game: Game) -> Game {
  game.land()
  game.move_on()
  game
}

// Plays a whole day, from the release to moving on.
pub fn flown(take game: Game, origin: Point, weather: Weather, basket: List<Int>? = none) -> Game {
  moved_on(released(game, origin, weather, basket: basket))
}

pub fn flight_of(game: Game) -> Flight {
  (game.last_launch else panic("nothing was released")).fly()
}

pub fn journey_of(game: Game, name: Str) -> Journey {
  flight_of(game).journeys.first_where(it => it.bird.name == name) else panic("it didn't fly")
}

// Each toss is from 28 km south, in clear weather, until the given day is being planned.
pub fn short_tosses_until(season: Int, day: Int, seed: u32 = 2) -> Game {
  var game = Game(seed)
  while (game.date.season, game.date.day) != (season, day) {
    game = flown(game, Point(104.0, 100.0), :clear)
    game.open_season()
  }

  game
}

pub fn winter_after_short_tosses() -> Game { flown(short_tosses_until(1, 5), loft, :clear) }

// The page's own plan is a toss from three fifths of the way to the race point, in clear weather.
pub fn released_by_default(take game: Game) -> Game {
  origin = loft.toward(race_of(game.date.season).place(), 0.6)
  released(game, origin, :clear)
}

// Takes every move that the page offers by default, until the given day's birds are in the air.
// Without the roof rule, it's played as it was before birds looked for a roof at dusk. In seed 2,
// Needle is then a stray from the third toss of season 4 until the winter.
pub fn flying_by_default(seed: u32, season: Int, day: Int, has_roof_rule: Bool = true) -> Game {
  var game = Game(seed)
  loop {
    game = released_by_default(game)
    if not has_roof_rule {
      game = read_game(without_roof_rule(game)) else panic("it can't be read")
    }

    if (game.date.season, game.date.day) == (season, day) { return game }
    game = moved_on(game)
    game.open_season()
  }
}

// The same game with seed 2, once it has moved on from the given day.
pub fn played_by_default(season: Int, day: Int, has_roof_rule: Bool = true) -> Game {
  moved_on(flying_by_default(2, season, day, has_roof_rule: has_roof_rule))
}

// That game at its finale, with Admiral, Marigold and Tansy retired before season 4.
pub fn finished_after_retiring() -> Game {
  var game = played_by_default(3, 5)
  for id in [5, 2, 3] { game.retire(id) }
  while game.stage != :finished {
    game.open_season()
    game = moved_on(released_by_default(game))
  }

  game
}

// Nothing was in the basket for the last of its flights.
pub fn after_waiting_for_strays() -> Game {
  game = played_by_default(4, 3, has_roof_rule: false)
  landed(released(game, Point(60.0, 110.0), :broken, basket: []))
}
