// The traces that birds leave, and the dots that they start from.
import browser
import ../rules/flight { Flight, Launch }
import ../rules/journey { Journey }
import ../rules/senses { leading_cue }
import ./advice { paint_barbs, paint_present_advice }
import ./colors { crimson, cue_color }
import ./drawing { Pen, circle, fill, ink, polyline, stroke }
import ./scope { Scope }

// A flight's traces as far as `time`, on a map that holds `scope`.
pub data Traces { time: F64, scope: Scope, flight: Frozen<Flight>, followed: Frozen<Journey> }

pub fn paint_traces(pen: Pen, traces: Traces) {
  Traces { time, scope, flight, followed } = traces
  others = flight.journeys.filter(journey => journey.bird.id != followed.bird.id)
  pen.global_alpha = 0.6
  for journey in others { paint_trace(pen, scope, journey, time, 0.36) }
  pen.global_alpha = 1.0

  polyline(pen, followed.track(time).map(place => scope.on_sheet(place)))
  stroke(pen, "#fffdf6", 1.4)
  paint_barbs(pen, scope, followed, time)
  paint_trace(pen, scope, followed, time, 0.75)

  paint_starts(pen, scope, flight.launch)
  paint_present_advice(pen, scope, followed, time)
}

// A stray's trace starts from a hollow dot, and the rest from a red one.
fn paint_starts(pen: Pen, scope: Scope, launch: Launch) {
  for bird in launch.birds {
    if bird.whereabouts == :home { continue }
    circle(pen, scope.on_sheet(bird.whereabouts.place()), 0.7)
    fill(pen, "#fff")
    stroke(pen, ink, 0.25)
  }

  if launch.entered() > 0 {
    circle(pen, scope.on_sheet(launch.origin), 0.9)
    fill(pen, crimson)
    stroke(pen, "#fff", 0.3)
  }
}

// Each stretch has the color of the cue that the bird was leaning on most. The way to a roof at
// dusk has no steps, and carries on in the color of the last.
fn paint_trace(pen: Pen, scope: Scope, journey: Journey, time: F64, thickness: F64) {
  track = journey.track(time).map(place => scope.on_sheet(place))
  leaders = List.filled_by(track.size - 1, i => {
    step = journey.steps[min(i, journey.steps.size - 1)]
    leading_cue(journey.bird.trust, step.reading.advice)
  })

  var start = 0
  for end in 1..=leaders.size {
    if end < leaders.size and leaders[end] == leaders[start] { continue }
    polyline(pen, track[start..=end])
    stroke(pen, cue_color(leaders[start]), thickness)
    start = end
  }
}
