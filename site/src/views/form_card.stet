// A bird's form card, which opens over the page.
import fields
import icons { Icon }
import extra/data_table { Query }
import widgets/dialog
import ../rules/bird { Bird }
import ../rules/form { FormLine, form_of, homing_in }
import ../rules/logbook { Outing }
import ../rules/sky { Weather }
import ../rules/trust { Cue, Degrees, Trust, misleading_error }
import ../state/playback
import ../state/session
import ./bird_parts { Medallion, Portrait, TrustBar }
import ./past_flight { FlightLink }
import ./trust_chart { TrustChart }
import ./weather_parts { WeatherNote }
import ./words { lineage_words, outing_words }

var open_id: Int? = none
live open_bird: Bird? = session.game.ever_kept().first_where(bird => bird.id == @open_id)

pub fn open_card(id: Int) { @open_id = id }

// Another tab may start a new loft, whose chicks will get the same ring numbers.
task close_if_gone {
  run while @open_id is not none and @open_bird is none

  @open_id = none
}

pub view OpenCard() {
  if @open_bird is some(bird) { <FormCard bird={bird} on.close={@open_id = none}/> }
}

view FormCard(bird: Bird, on.close) {
  live lines = form_of(session.game, session.summaries, bird.id)

  <dialog.Dialog class="form-card" aria-label="{bird.name}’s form card" on.close={on.close()}>
    <header>
      <Portrait plumage={bird.plumage}/>
      <hgroup>
        <h2 tabindex="-1" autofocus>{bird.name}</h2>
        <p>
          "{lineage_words(bird)}, "
          if session.game.bird(bird.id) is none { "retired " }
          "with {bird.points.with_noun("point", "points")}"
        </p>
      </hgroup>
      <button class="ghost icon" aria-label="Close" on.click={on.close()}>
        <Icon name={icons.x}/>
      </button>
    </header>
    if not @lines.is_empty() {
      <div class="overview"><TrustChart lines={@lines}/><WeatherRecord lines={@lines}/></div>
      <FormTable
        lines={@lines}
        on.open={
          playback.follow(bird.id)
          on.close()
        }
      />
    }
    if session.game.may_have_lost_flights_of(bird) {
      <p class="note">"Any flights that {bird.name} flew before the log began weren’t kept."</p>
    } else if @lines.is_empty() {
      <p class="note">"{bird.name} hasn’t flown yet."</p>
    }
  </dialog.Dialog>
}

view WeatherRecord(lines: [FormLine]) {
  <section class="weather-record">
    <h3>"Home from the basket"</h3>
    <dl>
      for weather in Weather.all {
        homing = homing_in(weather, lines)
        <div class.untried={homing.basketed == 0}>
          <dt><WeatherNote weather={weather}/></dt>
          <dd>"{homing.home} of {homing.basketed}"</dd>
        </div>
      }
    </dl>
    <p>"It has to be home that same day. Flights as a stray don’t count."</p>
  </section>
}

// `index` is the line's place among the bird's own.
data Row { index: Size }
Row is fields.Fields

live columns = [
  data_table.column("flight", "Flight", cell_class: "wrap", has_data: false),
  data_table.column("weather", "Weather", has_data: false),
  data_table.column("ending", "Ended", cell_class: "wrap", has_data: false),
  data_table.column("trust", "Trust after", has_data: false),
  data_table.column("sun", "Sun error", numeric: true, has_data: false),
  data_table.column("landmarks", "Landmark error", numeric: true, has_data: false),
  data_table.column("compass", "Compass error", numeric: true, has_data: false),
]

view FormTable(lines: [FormLine], on.open) {
  live rows = List.filled_by(lines.size, index => Row { index }).reversed()
  live table =
    data_table.table(@rows, row => "{row.index}", @columns, Query { page_size: lines.size })

  <p class="note">
    "Each error is how far a cue pointed from home, on average. "
    if playback.can_review {
      "Choose a flight to see it again."
    } else {
      "These flights can be opened once today’s has landed."
    }
  </p>
  <data_table.Table table={@table} label="Its flights" class="in-pane flights">
    view cell(row, field) {
      line = lines.get(row.index) else return
      if Cue.from_name(field) is some(cue) {
        <MeanError error={line.outing.errors.of(cue)}/>
      } else if field == "flight" {
        <FlightLink position={line.position} date={line.date} on.open={on.open()}/>
        if line.outing.is_stray() { " " <span class="stray">"As a stray"</span> }
      } else if field == "weather" {
        <WeatherNote weather={line.weather}/>
      } else if field == "ending" {
        <Ending outing={line.outing}/>
      } else {
        <Shares trust={line.trust_after}/>
      }
    }
  </data_table.Table>
}

view Ending(outing: Outing) {
  ending = outing_words(outing)

  match outing.outcome {
    :home => "{ending}"
    :flying(_) => <span class="danger">{ending}</span>
    :boarding(_) => <span class="warning">{ending}</span>
  }
  if outing.medal is some(medal) {
    " "
    <span class="prize">
      <span aria-hidden="true"><Medallion medal={medal}/></span>" {medal.label}"
    </span>
  }
}

view MeanError(error: Degrees?) {
  match error {
    some(degrees) => <span class.danger={degrees > misleading_error}>"{degrees}°"</span>
    none => <span class="muted">"silent"</span>
  }
}

view Shares(trust: Trust) {
  <span class="shares">
    <span aria-hidden="true">"{trust.sun}/{trust.landmarks}/{trust.compass}"</span>
    <TrustBar trust={trust}/>
  </span>
}
