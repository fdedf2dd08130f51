// The club's race at the end of each season, and how it's scored.
import ./calendar { Season }
import ./county { loft }
import ./geometry { Point, whole }
import ./journey { Journey }
import ./sky { Weather }

pub table Race | label: Str     | x: F64 | y: F64 | weather: Weather {
  harrow       | "Harrow Cross" | 112.0  | 130.0  | :clear
  eastmere     | "Eastmere"     | 180.0  | 84.0   | :overcast
  scarth       | "Scarth Pass"  | 167.0  | 20.0   | :broken
  saltby       | "Saltby Sands" | 46.0   | 117.0  | :overcast
  far_fen      | "Far Fen"      | 175.0  | 122.0  | :overcast
  gannet       | "Gannet Isle"  | 18.0   | 22.0   | :overcast
}

pub fn race_of(season: Season) -> Race { Race.all[season - 1] }

pub fn Race.place(self) -> Point { Point(@x, @y) }

pub fn Race.kilometers(self) -> Int { whole(@place().distance_to(loft)) }

pub table Medal | label: Str | points: Size {
  gold          | "Gold"     | 3
  silver        | "Silver"   | 2
  bronze        | "Bronze"   | 1
}

// A bird that flew dead straight would take about a minute for each kilometer.
pub fn Race.gold_minutes(self) -> Int { @kilometers() + 2 }

pub fn Race.silver_minutes(self) -> Int { @kilometers() * 125 / 100 }

// A stray that comes in during a race wasn't entered for it, and wins nothing.
pub fn Race.medal_for(self, journey: Journey) -> Medal? {
  claim (result is not none) == (journey.bird.whereabouts == :home and journey.outcome == :home)

  // Gold is within two minutes of a straight flight, and silver within a quarter as long again.
  claim if result is some(medal) {
    (minutes, straight) = (journey.steps.size, @kilometers())
    medal
      == if minutes <= straight + 2 {
        Medal.gold
      } else if minutes * 4 <= straight * 5 {
        :silver
      } else {
        :bronze
      }
  }

  if journey.bird.whereabouts != :home or journey.outcome != :home { return none }
  if journey.minutes() <= @gold_minutes() { return :gold }
  if journey.minutes() <= @silver_minutes() { :silver } else { :bronze }
}
