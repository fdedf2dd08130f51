// The seasons, and how far the magnetic pole has wandered in each.
import json { Json }

pub const season_count = 6
pub const tosses_per_season = 4

pub type Season = Int where 1 <= it <= season_count

// A season has its training flights, which fanciers call tosses, and then its race.
pub type Day = Int where 1 <= it <= tosses_per_season + 1

pub data Date { season: Season = 1, day: Day = 1 }
pub Date is Json

pub fn Date.is_race_day(self) -> Bool { @day > tosses_per_season }

pub table Drift | sign: Int {
  east          | 1
  west          | -1
}

pub Drift is Json

// How many degrees the field has swung when each season opens, and when the last is over.
const swings = [0, 0, 25, 65, 115, 170, 230]

// The bearing of magnetic north, in degrees. It moves a little with every flight.
pub fn Drift.declination(self, date: Date) -> Int {
  (opening, closing) = (swings[date.season - 1], swings[date.season])
  @sign * (opening + (closing - opening) * (date.day - 1) / (tosses_per_season + 1))
}
