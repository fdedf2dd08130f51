// Which bird a click on the map means. Every point and range here is on the sheet.
import ../paint/birds { Figure, bird_radius }
import ../paint/traces { Traces }
import ../rules/geometry { Point }

// How far a click may miss by.
const leeway = 5.0

// A bird comes before a trace that passes under it. One that's off the map may have no trace in
// view, so a near miss counts for birds too.
pub fn bird_clicked(figures: [Figure], traces: Traces, point: Point) -> Int? {
  bird_near(figures, point, bird_radius)
    else trace_near(traces, point, leeway)
    else bird_near(figures, point, leeway)
}

// The ring number of the bird that's drawn nearest to a point, if any is within `range` of it.
fn bird_near(figures: [Figure], point: Point, range: F64) -> Int? {
  claim (result is none) == (every it in figures { not (it.place.distance_to(point) <= range) })
  claim if result is some(id) {
    any found in figures {
      found.id == id
        and found.place.distance_to(point) <= range
        and (every it in figures {
          not (it.place.distance_to(point) < found.place.distance_to(point))
        })
    }
  }

  near = figures.filter(figure => figure.place.distance_to(point) <= range)
  near.min_by(figure => figure.place.distance_to(point))?.id
}

// The same for the bird whose trace so far passes nearest.
fn trace_near(traces: Traces, point: Point, range: F64) -> Int? {
  // A track is in the county's kilometers.
  clicked = traces.scope.place_under(point)
  var nearest = range * traces.scope.stretch, id: Int? = none
  for journey in traces.flight.journeys {
    for place in journey.track(traces.time) {
      if place.distance_to(clicked) >= nearest { continue }
      nearest = place.distance_to(clicked)
      id = journey.bird.id
    }
  }

  id
}
