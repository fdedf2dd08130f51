// The loft book, under the map: all that's known about each bird, and the flights so far.
import fields
import extra/data_table
import ../rules/bird { Bird }
import ../rules/trust { Cue }
import ../state/playback
import ../state/session
import ./bird_parts { CompassError, Pips, Portrait }
import ./flight_log { FlightLog }
import ./form_card { open_card }
import ./race_parts { RaceRecord }
import ./words { lineage_words, status_words, whereabouts_words }

// The values that the table sorts by. The three cues' are the bird's trust in them.
data Line {
  id: Int,
  name: Text,
  sun: Int,
  landmarks: Int,
  compass: Int,
  error: Int,
  known: Int,
  points: Int,
  whereabouts: Text,
}

Line is fields.Fields

live columns = [
  data_table.column("name", "Bird"),
  data_table.column("sun", "Sun"),
  data_table.column("landmarks", "Landmarks"),
  data_table.column("compass", "Compass"),
  data_table.column("error", "Compass error"),
  data_table.column("known", "Landmarks known", numeric: true),
  data_table.column("points", "Points", numeric: true),
  data_table.column("whereabouts", "Where"),
]

// The game doesn't move a bird until its flight has landed, so until then the playback knows best.
fn where_now(bird: Bird) -> Text {
  if session.game.stage != :flying { return whereabouts_words(bird.whereabouts) }
  shown = playback.flight?.journey_of(bird.id)?.whereabouts_at(playback.minute)
  status_words(shown else bird.whereabouts)
}

live lines = session.game.birds.map(bird => Line {
  id: bird.id,
  name: bird.name,
  sun: bird.trust.sun,
  landmarks: bird.trust.landmarks,
  compass: bird.trust.compass,
  error: bird.compass_error(session.game.declination()).abs(),
  known: bird.known.size,
  points: bird.points,
  whereabouts: where_now(bird),
})

pub view LoftBook() {
  live table = data_table.table(@lines, line => "{line.id}", @columns)

  <div class="book">
    <section class="birds">
      <h2>"The loft book"</h2>
      <p>
        "Pips show how keenly a bird was born to read each cue, and the figure is how much it has come to trust it."
        " Choose a bird to see its form card."
      </p>
      <data_table.Table table={@table} label="Birds" class="in-pane">
        view cell(line, field) {
          bird = session.game.bird(line.id) else return
          if Cue.from_name(field) is some(cue) {
            <span class="cue">
              <Pips cue={cue} least={bird.keenness.of(cue)} most={bird.keenness.of(cue)}/>
              <b>"{bird.trust.of(cue)}%"</b>
            </span>
          } else if field == "name" {
            <Identity bird={bird}/>
          } else if field == "error" {
            <CompassError degrees={bird.compass_error(session.game.declination())}/>
          } else {
            "{@table.cell_text(line, field)}"
          }
        }
      </data_table.Table>
      if not session.game.retired.is_empty() { <Retired/> }
    </section>
    <section class="races">
      <h2>"The club’s races"</h2>
      <RaceRecord/>
    </section>
    <section class="log">
      <h2>"The flight log"</h2>
      <FlightLog/>
    </section>
  </div>
}

view Retired() {
  <h3>"Retired"</h3>
  <ul class="retired" aria-label="Retired birds">
    for bird in session.game.retired.sorted_by(bird => bird.id) {
      <li>
        <Identity bird={bird}/><span class="score">{bird.points.with_noun("point", "points")}</span>
      </li>
    }
  </ul>
}

view Identity(bird: Bird) {
  <span class="identity">
    <Portrait plumage={bird.plumage}/>
    <strong>
      <button
        class="link row-link"
        aria-label="{bird.name}’s form card"
        aria-haspopup="dialog"
        on.click={open_card(bird.id)}
      >
        {bird.name}
      </button>
    </strong>
    <small>{lineage_words(bird)}</small>
  </span>
}
