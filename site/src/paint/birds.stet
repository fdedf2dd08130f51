// The birds on the map: where each is drawn, how it looks and what its name says.
import browser
import ../rules/bird { Bird }
import ../rules/county { height, width }
import ../rules/flight { Flight }
import ../rules/geometry { Point }
import ../rules/journey { Journey }
import ./drawing { Pen, at, kilometers_per_dot, shape }
import ./names { Name }
import ./scope { Scope }
import ./screen { Screen }

// A bird as it's drawn. `place` is the point on the sheet where it's painted, named and clicked.
// `span` is how far its wings are spread, in dots.
pub data Figure {
  id: Int,
  name: Text,
  place: Point,
  heading: F64 = 0.0,
  span: F64 = 11.0,
  is_followed: Bool = false,
  is_off_map: Bool = false,
}

const bird_size = 1.15

// All of a bird is within this many kilometers of its place, even with its wings at their widest.
pub const bird_radius = 14.0 * bird_size * kilometers_per_dot

pub fn stray_figures(screen: Screen, birds: [Bird]) -> List<Figure> {
  birds.filter(bird => bird.whereabouts != :home).map(bird => {
    on_map(screen, Figure { id: bird.id, name: bird.name, place: bird.whereabouts.place() })
  })
}

// The followed bird comes first.
pub fn flight_figures(
  screen: Screen,
  flight: Flight,
  followed: Journey,
  time: F64,
) -> List<Figure> {
  others = flight.journeys.filter(journey => journey.bird.id != followed.bird.id)
  figures = ([followed] + others).filter_map(
    journey => figure_of(screen.scope, journey, time, journey.bird.id == followed.bird.id)
  )
  figures.map(figure => on_map(screen, figure))
}

// A bird that's home has gone inside, and isn't drawn.
fn figure_of(scope: Scope, journey: Journey, time: F64, is_followed: Bool) -> Figure? {
  resting = Figure {
    id: journey.bird.id,
    name: journey.bird.name,
    place: scope.on_sheet(journey.place_at(time)),
    is_followed,
  }

  step = journey.step_at(time) else return if journey.outcome == :home { none } else { resting }
  flap = (time * 2.4 + F64(journey.bird.id)).sin()
  Figure { ..resting, heading: step.heading, span: 9.5 + 3.5 * flap }
}

// A bird that has left the map is held at its edge. The map draws back for the one that's followed.
fn on_map(screen: Screen, figure: Figure) -> Figure {
  edge = Point(figure.place.x.clamp(2.5, width - 2.5), figure.place.y.clamp(2.5, height - 2.5))
  if figure.is_followed or edge == figure.place { return figure }
  Figure { ..figure, place: screen.clear_of_buttons(edge, bird_radius), is_off_map: true }
}

// The first of them goes on top.
pub fn paint_birds(pen: Pen, figures: [Figure]) {
  for figure in reverse figures { paint_bird(pen, figure) }
}

fn paint_bird(pen: Pen, figure: Figure) {
  span = figure.span
  wings = "M1 -3Q{span * 0.6} -7 {span} 2Q6 0 1 3H-1Q-6 0 {-span} 2Q{-span * 0.6} -7 -1 -3Z"
  body = "M0 -9Q2.6 -7 2.2 -2L1.4 4L3.4 10H-3.4L-1.4 4L-2.2 -2Q-2.6 -7 0 -9Z"
  at(
    pen,
    figure.place,
    () => {
      shape(pen, wings, "#eef1f6", width: 0.9)
      shape(pen, body, "#6b7a92", width: 0.9)
    },
    bearing: figure.heading,
    size: bird_size,
  )
}

// The followed bird is named even if the player has zoomed in on somewhere else.
pub fn bird_names(figures: [Figure], screen: Screen) -> List<Name> {
  figures.filter_map(figure => {
    is_seen = screen.window.has(screen.pixel_of(figure.place))
    if not (is_seen or figure.is_followed) { return none }
    note = if figure.is_off_map { ", off the map" } else if is_seen { "" } else { ", out of view" }

    Name {
      text: "{figure.name}{note}",
      lettering: :bird,
      place: figure.place,
      drop: -4.2,
      is_needed: figure.is_followed,
    }
  })
}
