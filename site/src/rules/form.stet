// A bird's form, which is its own part of the log.
import ./calendar { Date, Day, Season, tosses_per_season }
import ./game { Game }
import ./logbook { Outing, Summary, trust_after }
import ./promises { next_trust }
import ./sky { Weather }
import ./trust { Trust }

// `position` is the flight's, in the log.
pub data FormLine {
  position: Size,
  date: Date,
  weather: Weather,
  outing: Outing,
  trust_after: Trust,
}

// A line for each logged flight that a bird flew, oldest first.
pub fn form_of(game: Game, summaries: [Summary], id: Int) -> List<FormLine> {
  // Each line is the log's own record of this bird.
  claim every line in result {
    line.position < summaries.size
      and line.outing.bird.id == id
      and line.date == summaries[line.position].launch.date
      and line.weather == summaries[line.position].launch.weather
      and (any outing in summaries[line.position].outings { identical(outing, line.outing) })
  }

  claim every line in result {
    if next_trust(game, line.position, id) is some(trust) { line.trust_after == trust }
  }

  // No flight of the bird's is left out, or has two lines.
  claim every position, summary in summaries {
    every outing in summary.outings {
      if outing.bird.id == id {
        any line in result { line.position == position }
      }
    }
  }

  claim every later in 1..result.size { result[later - 1].position < result[later].position }

  var lines = List<FormLine>()
  for position, summary in summaries {
    outing = summary.outing_of(id) else continue
    lines.push(FormLine {
      position,
      date: summary.launch.date,
      weather: summary.launch.weather,
      outing,
      trust_after: trust_after(game, position, outing.bird, outing.errors),
    })
  }

  lines
}

// How often a bird went in the basket in some weather, and how often it was then home by dusk.
pub data Homing { home: Size, basketed: Size }

pub fn homing_in(weather: Weather, lines: [FormLine]) -> Homing {
  claim result.basketed
    == lines.count(line => line.weather == weather and line.outing.bird.whereabouts is :home)
  claim result.home == lines.count(
    line => line.weather == weather
      and line.outing.bird.whereabouts is :home
      and line.outing.outcome is :home
  )

  basketed = lines.filter(line => line.weather == weather and not line.outing.is_stray())
  Homing { home: basketed.count(line => line.outing.outcome == :home), basketed: basketed.size }
}

// A bird's trust before the first of its flights, and then after each.
pub fn trust_history(lines: [FormLine]) -> List<Trust> {
  first = lines.first() else return []
  [first.outing.bird.trust] + lines.map(line => line.trust_after)
}

// How a day went for a bird. One that isn't in the log was flown before there was a log.
pub table Mark | label: Str {
  home         | "Home"
  flying       | "Still flying"
  boarding     | "Boarding"
  not_flown    | "Not flown"
  not_kept     | "Not kept"
}

// A mark for each of the flights of a season that's over.
pub fn marks_of(summaries: [Summary], season: Season, id: Int) -> List<Mark> {
  List.filled_by(
    tosses_per_season + 1,
    i => mark_of(summaries, Date { season, day: Day(i + 1) }, id),
  )
}

fn mark_of(summaries: [Summary], date: Date, id: Int) -> Mark {
  summary = summaries.first_where(it => it.launch.date == date) else return :not_kept
  outing = summary.outing_of(id) else return :not_flown
  match outing.outcome {
    :home => :home
    :flying(_) => :flying
    :boarding(_) => :boarding
  }
}
