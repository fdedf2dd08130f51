// The birds in flight, and the traces that they leave.
import browser
import ../rules/bird { Bird }
import ../rules/county { height, width }
import ../rules/flight { Flight, Launch }
import ../rules/geometry { Point }
import ../rules/journey { Journey }
import ../rules/senses { leading_cue }
import ./advice { paint_barbs, paint_present_advice }
import ./colors { crimson, cue_color }
import ./drawing { Pen, at, circle, fill, ink, kilometers_per_dot, polyline, shape, stroke }
import ./names { Name, Screen }
import ./scope { Scope }

pub fn paint_flight(pen: Pen, scope: Scope, flight: Flight, followed: Journey, time: F64) {
  others = flight.journeys.filter(journey => journey.bird.id != followed.bird.id)
  pen.global_alpha = 0.6
  for journey in others { paint_trace(pen, scope, journey, time, 0.36) }
  pen.global_alpha = 1.0

  polyline(pen, followed.track(time).map(place => scope.on_sheet(place)))
  stroke(pen, "#fffdf6", 1.4)
  paint_barbs(pen, scope, followed, time)
  paint_trace(pen, scope, followed, time, 0.75)

  paint_starts(pen, scope, flight.launch)
  paint_present_advice(pen, scope, followed, time)
}

// A stray's trace starts from a hollow dot, and the rest from a red one.
fn paint_starts(pen: Pen, scope: Scope, launch: Launch) {
  for bird in launch.birds {
    if bird.whereabouts == :home { continue }
    circle(pen, scope.on_sheet(bird.whereabouts.place()), 0.7)
    fill(pen, "#fff")
    stroke(pen, ink, 0.25)
  }

  if launch.entered() > 0 {
    circle(pen, scope.on_sheet(launch.origin), 0.9)
    fill(pen, crimson)
    stroke(pen, "#fff", 0.3)
  }
}

// Each stretch has the color of the cue that the bird was leaning on most. The way to a roof at
// dusk has no steps, and carries on in the color of the last.
fn paint_trace(pen: Pen, scope: Scope, journey: Journey, time: F64, thickness: F64) {
  track = journey.track(time).map(place => scope.on_sheet(place))
  leaders = List.filled_by(track.size - 1, i => {
    step = journey.steps[min(i, journey.steps.size - 1)]
    leading_cue(journey.bird.trust, step.reading.advice)
  })

  var start = 0
  for end in 1..=leaders.size {
    if end < leaders.size and leaders[end] == leaders[start] { continue }
    polyline(pen, track[start..=end])
    stroke(pen, cue_color(leaders[start]), thickness)
    start = end
  }
}

// A bird as it's drawn. `place` is the point on the sheet where it's painted, named and clicked.
// `span` is how far its wings are spread, in dots.
pub data Figure {
  id: Int,
  name: Text,
  place: Point,
  heading: F64 = 0.0,
  span: F64 = 11.0,
  is_followed: Bool = false,
  is_off_map: Bool = false,
}

const bird_size = 1.15

// All of a bird is within this many kilometers of its place, even with its wings at their widest.
pub const bird_radius = 14.0 * bird_size * kilometers_per_dot

pub fn stray_figures(screen: Screen, birds: [Bird]) -> List<Figure> {
  birds.filter(bird => bird.whereabouts != :home).map(bird => {
    on_map(screen, Figure { id: bird.id, name: bird.name, place: bird.whereabouts.place() })
  })
}

// The followed bird comes first.
pub fn flight_figures(
  screen: Screen,
  flight: Flight,
  followed: Journey,
  time: F64,
) -> List<Figure> {
  others = flight.journeys.filter(journey => journey.bird.id != followed.bird.id)
  figures = ([followed] + others).filter_map(
    journey => figure_of(screen.scope, journey, time, journey.bird.id == followed.bird.id)
  )
  figures.map(figure => on_map(screen, figure))
}

// A bird that's home has gone inside, and isn't drawn.
fn figure_of(scope: Scope, journey: Journey, time: F64, is_followed: Bool) -> Figure? {
  resting = Figure {
    id: journey.bird.id,
    name: journey.bird.name,
    place: scope.on_sheet(journey.place_at(time)),
    is_followed,
  }

  step = journey.step_at(time) else return if journey.outcome == :home { none } else { resting }
  flap = (time * 2.4 + F64(journey.bird.id)).sin()
  Figure { ..resting, heading: step.heading, span: 9.5 + 3.5 * flap }
}

// A bird that has left the map is held at its edge. The map draws back for the one that's followed.
fn on_map(screen: Screen, figure: Figure) -> Figure {
  edge = Point(figure.place.x.clamp(2.5, width - 2.5), figure.place.y.clamp(2.5, height - 2.5))
  if figure.is_followed or edge == figure.place { return figure }
  Figure { ..figure, place: screen.clear_of_buttons(edge, bird_radius), is_off_map: true }
}

// The ring number of the bird that's drawn nearest to a point, if any is within `range` of it.
pub fn bird_near(figures: [Figure], point: Point, range: F64) -> Int? {
  claim (result is none) == (every it in figures { not (it.place.distance_to(point) <= range) })
  claim if result is some(id) {
    any found in figures {
      found.id == id
        and found.place.distance_to(point) <= range
        and (every it in figures {
          not (it.place.distance_to(point) < found.place.distance_to(point))
        })
    }
  }

  near = figures.filter(figure => figure.place.distance_to(point) <= range)
  near.min_by(figure => figure.place.distance_to(point))?.id
}

// The first of them goes on top.
pub fn paint_birds(pen: Pen, figures: [Figure]) {
  for figure in reverse figures { paint_bird(pen, figure) }
}

fn paint_bird(pen: Pen, figure: Figure) {
  span = figure.span
  wings = "M1 -3Q{span * 0.6} -7 {span} 2Q6 0 1 3H-1Q-6 0 {-span} 2Q{-span * 0.6} -7 -1 -3Z"
  body = "M0 -9Q2.6 -7 2.2 -2L1.4 4L3.4 10H-3.4L-1.4 4L-2.2 -2Q-2.6 -7 0 -9Z"
  at(
    pen,
    figure.place,
    () => {
      shape(pen, wings, "#eef1f6", width: 0.9)
      shape(pen, body, "#6b7a92", width: 0.9)
    },
    bearing: figure.heading,
    size: bird_size,
  )
}

// The followed bird is named even if the player has zoomed in on somewhere else.
pub fn bird_names(figures: [Figure], screen: Screen) -> List<Name> {
  figures.filter_map(figure => {
    is_seen = screen.window.has(screen.pixel_of(figure.place))
    if not (is_seen or figure.is_followed) { return none }
    note = if figure.is_off_map { ", off the map" } else if is_seen { "" } else { ", out of view" }

    Name {
      text: "{figure.name}{note}",
      lettering: :bird,
      place: figure.place,
      drop: -4.2,
      is_needed: figure.is_followed,
    }
  })
}
