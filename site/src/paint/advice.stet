// What each cue was saying to the bird that's being followed.
import browser
import ../rules/geometry { Point }
import ../rules/journey { Journey }
import ../rules/trust { Cue }
import ./colors { cue_color }
import ./drawing { Pen, at, polyline, shape, stroke }
import ./scope { Scope }

const minutes_between_barbs = 7

// Barbs stand out from the trace like a feather's, each pointing where its cue said that home was.
pub fn paint_barbs(pen: Pen, scope: Scope, journey: Journey, time: F64) {
  for minute, step in journey.steps {
    if minute % minutes_between_barbs != 3 or F64(minute) > time { continue }
    for cue in Cue.all {
      bearing = step.reading.advice.of(cue) else continue
      paint_arrow(pen, scope.on_sheet(step.place), bearing, cue, length: 24.0, size: 1.0)
    }
  }
}

// The arrows on the bird itself are longer for the cues that it trusts more.
pub fn paint_present_advice(pen: Pen, scope: Scope, journey: Journey, time: F64) {
  step = journey.step_at(time) else return
  place = scope.on_sheet(journey.place_at(time))
  if step.reading.landmark is some(landmark) {
    polyline(pen, [place, scope.on_sheet(landmark.place())])
    stroke(pen, cue_color(:landmarks), 0.3, dashes: [0.1, 0.8])
  }

  for cue in Cue.all {
    bearing = step.reading.advice.of(cue) else continue
    paint_arrow(
      pen,
      place,
      bearing,
      cue,
      length: 17.0 + F64(journey.bird.trust.of(cue)) * 0.35,
      size: 1.9,
    )
  }
}

fn paint_arrow(pen: Pen, place: Point, bearing: F64, cue: Cue, length: F64, size: F64) {
  neck = 6.5 - length
  arrow = "M-0.9 0V{neck}H-3.4L0 {-length}L3.4 {neck}H0.9V0Z"
  at(
    pen,
    place,
    () => shape(pen, arrow, cue_color(cue), outline: "#fffdf6", width: 0.5),
    bearing: bearing,
    size: size,
  )
}
