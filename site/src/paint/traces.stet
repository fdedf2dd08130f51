// The birds in flight, and the traces that they leave.
import browser
import ../rules/county { height, width }
import ../rules/flight { Flight }
import ../rules/geometry { Point }
import ../rules/journey { Journey }
import ../rules/senses { leading_cue }
import ./advice { paint_barbs, paint_present_advice }
import ./colors { crimson, cue_color }
import ./drawing { Pen, at, below, circle, fill, ink, letter, polyline, shape, stroke }

pub fn paint_flight(pen: Pen, flight: Flight, followed: Journey, time: F64) {
  others = flight.journeys.filter(journey => journey.bird.id != followed.bird.id)
  pen.global_alpha = 0.6
  for journey in others { paint_trace(pen, journey, time, 0.36) }
  pen.global_alpha = 1.0

  polyline(pen, followed.track(time))
  stroke(pen, "#fffdf6", 1.4)
  paint_barbs(pen, followed, time)
  paint_trace(pen, followed, time, 0.75)

  if flight.launch.entered() > 0 {
    circle(pen, flight.launch.origin, 0.9)
    fill(pen, crimson)
    stroke(pen, "#fff", 0.3)
  }

  for journey in others { paint_bird(pen, journey, time, 0.9) }
  paint_present_advice(pen, followed, time)
  paint_bird(pen, followed, time, 1.25)
  paint_names(pen, [followed] + others, time)
}

// Each stretch has the color of the cue that the bird was leaning on most.
fn paint_trace(pen: Pen, journey: Journey, time: F64, thickness: F64) {
  track = journey.track(time)
  leaders = journey.steps[..track.size - 1].map(
    step => leading_cue(journey.bird.trust, step.reading.advice)
  )
  var start = 0
  for end in 1..=leaders.size {
    if end < leaders.size and leaders[end] == leaders[start] { continue }
    polyline(pen, track[start..=end])
    stroke(pen, cue_color(leaders[start]), thickness)
    start = end
  }
}

fn paint_bird(pen: Pen, journey: Journey, time: F64, size: F64) {
  step = journey.step_at(time)
  if step is none and journey.outcome == :home { return }

  heading = (step else journey.steps.last())?.heading else 0.0
  span = if step is none { 11.0 } else { 9.5 + 3.5 * (time * 2.4 + F64(journey.bird.id)).sin() }
  wings = "M1 -3Q{span * 0.6} -7 {span} 2Q6 0 1 3H-1Q-6 0 {-span} 2Q{-span * 0.6} -7 -1 -3Z"
  body = "M0 -9Q2.6 -7 2.2 -2L1.4 4L3.4 10H-3.4L-1.4 4L-2.2 -2Q-2.6 -7 0 -9Z"
  at(pen, on_map(journey.place_at(time)), () => {
    shape(pen, wings, "#eef1f6", width: 0.9)
    shape(pen, body, "#6b7a92", width: 0.9)
  }, bearing: heading, size: size)
}

// A name is left out if it would cover one that's already been written.
fn paint_names(pen: Pen, journeys: [Journey], time: F64) {
  var taken = List<Point>()
  for journey in journeys {
    if journey.step_at(time) is none and journey.outcome == :home { continue }
    place = journey.place_at(time)
    edge = on_map(place)
    spot =
      Point(edge.x.clamp(11.0, width - 11.0), edge.y + (if edge.y < 10.0 { 4.4 } else { -4.2 }))
    if taken.any(other => (other.x - spot.x).abs() < 12.0 and (other.y - spot.y).abs() < 3.0) {
      continue
    }

    taken.push(spot)
    name = if edge == place { journey.bird.name } else { "{journey.bird.name}, off the map" }
    letter(pen, name, spot, font: "bold 13px", color: "#fffdf6", halo: ink)
  }
}

// A bird that has left the map is shown at its edge.
fn on_map(place: Point) -> Point {
  Point(place.x.clamp(2.5, width - 2.5), place.y.clamp(2.5, height - 2.5))
}
