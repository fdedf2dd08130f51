// Games for tests to start from, and the moves that lead to them.
import ../rules/county { loft }
import ../rules/flight { Flight }
import ../rules/game { Game, Plan }
import ../rules/geometry { Point }
import ../rules/races { race_of }
import ../rules/saves { read_game }
import ../rules/sky { Weather }
import ./edits { without_roof_rule }

pub fn everyone(game: Game) -> List<Int> { game.birds.map(bird => bird.id) }

pub fn released(take game: Game, origin: Point, weather: Weather) -> Game {
  game.release(Plan { origin, weather, basket: everyone(game) })
  game
}

pub fn flight_of(game: Game) -> Flight {
  (game.last_launch else panic("nothing was released")).fly()
}

pub fn fly_day(edit game: Game, origin: Point, weather: Weather) {
  game.release(Plan { origin, weather, basket: everyone(game) })
  game.land()
  game.move_on()
}

// Plays on, with easy tosses and no breeding, until the given day is being planned.
pub fn game_on(season: Int, day: Int) -> Game {
  var game = Game(2)
  while (game.date.season, game.date.day) != (season, day) {
    fly_day(edit game, Point(104.0, 100.0), :clear)
    game.open_season()
  }

  game
}

pub fn first_winter() -> Game {
  var game = game_on(1, 5)
  fly_day(edit game, Point(0.0, 0.0), :clear)
  game
}

pub fn default_plan(game: Game) -> Plan {
  origin = loft.toward(race_of(game.date.season).place(), 0.6)
  Plan { origin, weather: :clear, basket: everyone(game) }
}

// Takes every move that the page offers by default, until the given day's birds are in the air.
pub fn flying_by_default(seed: u32, season: Int, day: Int) -> Game {
  var game = Game(seed)
  loop {
    game.release(default_plan(game))
    if (game.date.season, game.date.day) == (season, day) { return game }
    game.land()
    game.move_on()
    game.open_season()
  }
}

// The game whose seed is 2, once it has moved on from the given day.
pub fn played_by_default(season: Int, day: Int) -> Game {
  var game = flying_by_default(2, season, day)
  game.land()
  game.move_on()
  game
}

// Seed 2 by default, before birds looked for a roof, until the given day's birds are in the air.
// Needle is a stray from the third toss of season 4 until the winter.
pub fn flying_before_roofs(season: Int, day: Int) -> Game {
  var game = Game(2)
  loop {
    game.release(default_plan(game))
    game = read_game(without_roof_rule(game)) else panic("it can't be read")
    if (game.date.season, game.date.day) == (season, day) { return game }
    game.land()
    game.move_on()
    game.open_season()
  }
}

pub fn played_before_roofs(season: Int, day: Int) -> Game {
  var game = flying_before_roofs(season, day)
  game.land()
  game.move_on()
  game
}

// The same game at its finale, with Admiral, Marigold and Tansy retired before season 4.
pub fn finished_after_retiring() -> Game {
  var game = played_by_default(3, 5)
  for id in [5, 2, 3] { game.retire(id) }
  while game.stage != :finished {
    game.open_season()
    fly_day(edit game, loft.toward(race_of(game.date.season).place(), 0.6), :clear)
  }

  game
}

// Nothing was in the basket for the last of its flights.
pub fn after_waiting_for_strays() -> Game {
  var game = played_before_roofs(4, 3)
  game.release(Plan { origin: Point(60.0, 110.0), weather: :broken, basket: [] })
  game.land()
  game
}
