// A chart of how far from home each cue pointed, through one bird's flight. The middle line is
// straight for home, and a line has a gap wherever its cue was silent.
import ../rules/geometry { whole }
import ../rules/journey { Journey, Step, dusk }
import ../rules/trust { Cue }

const plot_width = 300.0
const half_height = 60.0

// The error at the chart's top and bottom edges, which is the least of these that fits.
fn range_of(steps: [Step]) -> F64 {
  errors = Cue.all.flat_map(cue => steps.filter_map(step => step.error(cue)))
  [45.0, 90.0].first_where(range => errors.all(error => error.abs() <= range)) else 180.0
}

// An SVG path through a cue's errors, one for each minute.
fn line_through(errors: [F64?], minutes: Int, range: F64) -> Text {
  var path = "", previous: F64? = none
  for minute, reading in errors {
    if reading is some(error) {
      // An error that passes 180° comes back in at the other edge.
      is_joined = previous is some(last) and (error - last).abs() < 180.0
      x = F64(minute) / F64(minutes) * plot_width
      path.add(
        "{if is_joined { "L" } else { "M" }}{x.to_fixed(1)} {(error / range * half_height).to_fixed(1)}"
      )
    }

    previous = reading
  }

  path
}

// The scales fit the whole journey only once the flight's end has been shown.
pub view CueChart(journey: Journey, minute: Size, has_shown_end: Bool) {
  live steps = journey.steps[..min(minute + 1, journey.minutes())]
  live range = if has_shown_end { range_of(journey.steps) } else { range_of(@steps) }
  live minutes = if has_shown_end { journey.minutes() } else { dusk }

  <svg
    class="cue-chart"
    viewBox="-58 -62 360 124"
    role="img"
    aria-label="How far each cue pointed from home, minute by minute"
  >
    <rect x="0" y={-half_height} width={plot_width} height={half_height * 2.0} rx="3"/>
    <path class="axis" d="M0 0H{plot_width}"/>
    <text x="-5" y="-51">"{whole(@range)}° left"</text>
    <text x="-5" y="3.5">"home"</text>
    <text x="-5" y="58">"{whole(@range)}° right"</text>
    for cue in Cue.all {
      <path
        class="line cue-{cue.name}"
        d={line_through(@steps.map(step => step.error(cue)), @minutes, @range)}
      />
    }
  </svg>
}

test "a line breaks where its cue is silent, and where it wraps round" {
  errors: List<F64?> = [-90.0, 0.0, none, 45.0, 171.0, -171.0]
  expect line_through(errors, 6, 180.0) == "M0.0 -30.0L50.0 0.0M150.0 15.0L200.0 57.0M250.0 -57.0"
}
