// The log of the flights that have landed, newest first.
import fields
import extra/data_table { Query }
import ../rules/calendar { Date }
import ../rules/logbook { Summary }
import ../rules/sky { Weather }
import ../state/planner
import ../state/playback
import ../state/session
import ./past_flight { FlightLink }
import ./weather_parts { WeatherNote }
import ./words { start_words, swing_words }

// `position` is the flight's place in the game's log.
data Line {
  position: Size,
  date: Date,
  start: Text,
  weather: Weather,
  pole: Text,
  home: Int,
  flying: Int,
  boarding: Int,
}

Line is fields.Fields

live columns = [
  data_table.column("flight", "Flight", has_data: false),
  data_table.column("start", "Released", sortable: false),
  data_table.column("weather", "Weather", sortable: false),
  data_table.column("pole", "Pole", sortable: false),
  data_table.column("home", "Home", sortable: false),
  data_table.column("flying", "Still flying", sortable: false),
  data_table.column("boarding", "Boarding", sortable: false),
]

fn line_of(position: Size, summary: Summary) -> Line {
  (launch, tally) = (summary.launch, summary.tally())
  Line {
    position,
    date: launch.date,
    start: start_words(launch),
    weather: launch.weather,
    pole: swing_words(launch.declination),
    home: tally.home,
    flying: tally.flying,
    boarding: tally.boarding,
  }
}

live lines =
  List.filled_by(session.summaries.size, i => line_of(i, session.summaries[i])).reversed()

pub view FlightLog() {
  live table =
    data_table.table(@lines, line => "{line.position}", @columns, Query { page_size: @lines.size })

  if @lines.is_empty() {
    <p>"No flight is logged yet. Each one is entered here as it lands."</p>
  } else {
    <p>
      if playback.can_review {
        "Choose a flight to see it just as it was flown."
        if planner.is_choosing_place { " From there, you can plan a toss again." }
      } else {
        "Past flights can be opened once today’s has landed."
      }
    </p>
    <data_table.Table table={@table} label="Flights" class="in-pane flights">
      view cell(line, field) {
        match field {
          "flight" => <FlightLink position={line.position} date={line.date}/>
          "weather" => <WeatherNote weather={line.weather}/>
          "home" => <Count birds={line.home} tone="success"/>
          "flying" => <Count birds={line.flying} tone="danger"/>
          "boarding" => <Count birds={line.boarding} tone="warning"/>
          else => "{@table.cell_text(line, field)}"
        }
      }
    </data_table.Table>
  }
  if session.game.has_lost_flights() {
    <p class="lost">
      "Earlier flights weren’t kept, since this game began before there was a log."
    </p>
  }
}

view Count(birds: Int, tone: Literal) {
  if birds == 0 { <span class="muted">"0"</span> } else { <b class={tone}>{birds}</b> }
}
