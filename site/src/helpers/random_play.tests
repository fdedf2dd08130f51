// Any move that a fancier could make, for generated tests.
import random { Rng }
import ../rules/game { Game, Plan, Stage }
import ../rules/geometry { Point }
import ../rules/sky { Weather }
import ./games { everyone }

pub type Move =
  | toss(x: u8, y: u8, weather: Weather, basket: u8)
  | land
  | move_on
  | breed(u8, u8)
  | retire(u8)
  | open_season

pub fn play(edit game: Game, move: Move) {
  ids = everyone(game)
  match move {
    :toss(x, y, weather, bits) => {
      basket = ids.filter(id => (bits >> (id % 8)) & 1 == 1)
      game.release(Plan { origin: Point(F64(x), F64(y)), weather, basket })
    }
    :land => game.land()
    :move_on => game.move_on()
    :breed(hen, cock) => game.breed(ids[hen % ids.size], ids[cock % ids.size])
    :retire(index) => game.retire(ids[index % ids.size])
    :open_season => game.open_season()
  }
}

// A move that suits the stage, so that the game gets on. Some tosses are from off the map.
fn random_move(stage: Stage, edit rng: Rng) -> Move {
  [a, b, c] = List.filled_by(3, _ => u8(rng.below(256))) else panic("three were drawn")
  match stage {
    :planning => :toss(a, b, Weather.all[rng.below(3)], c)
    :flying => :land
    :landed | :finished => :move_on
    :winter => if c < 20 { :open_season } else if c < 80 { :retire(a) } else { :breed(a, b) }
  }
}

pub fn play_at_random(edit game: Game, edit rng: Rng) {
  play(edit game, random_move(game.stage, edit rng))
}
