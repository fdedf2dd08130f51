// The marks that help in planning a flight.
import browser
import math { tau }
import ../rules/bird { Bird }
import ../rules/county { Landmark, height, loft, width }
import ../rules/geometry { Point }
import ../rules/races { Race }
import ../rules/senses { sight_range }
import ./colors { crimson, cue_color }
import ./drawing { Pen, at, circle, fill, ink, polyline, shape, stroke }
import ./names { Name }

// Shades the country from which these birds can see a landmark that they know. The ring round each
// landmark is as complete as the share of them that know it.
pub fn paint_known_country(pen: Pen, birds: [Bird]) {
  for landmark in Landmark.all {
    knowers = birds.count(bird => bird.known.has(landmark))
    if knowers == 0 { continue }
    share = F64(knowers) / F64(birds.size)
    circle(pen, landmark.place(), sight_range)
    fill(pen, "rgb(27 135 87 / {0.03 + 0.1 * share})")

    pen.begin_path()
    pen.arc(landmark.x, landmark.y - 0.8, 3.0, -tau / 4.0, tau * (share - 0.25))
    stroke(pen, cue_color(:landmarks), 0.45)
  }
}

// Dims all that's further than the van can go.
pub fn paint_reach(pen: Pen, reach: Int) {
  circle(pen, loft, F64(reach))
  stroke(pen, "rgb(58 48 40 / 0.5)", 0.25, dashes: [1.2, 1.2])
  pen.rect(0, 0, width, height)
  pen.fill_style = "rgb(40 44 52 / 0.16)"
  pen.fill(:evenodd)
}

pub fn paint_race_flag(pen: Pen, race: Race) {
  at(pen, race.place(), () => {
    shape(pen, "M0 0V-28H20L15 -22L20 -16H0", "#e9b730", width: 1.4)
    shape(pen, "M-3 0A3 2 0 1 0 3 0A3 2 0 1 0 -3 0", ink)
  })
}

pub fn race_name(race: Race) -> Name {
  Name { text: race.label, lettering: :race, place: race.place(), drop: 2.6, is_needed: true }
}

pub fn paint_release_point(pen: Pen, origin: Point) {
  polyline(pen, [origin, origin.toward(loft, 1.0 - 4.0 / origin.distance_to(loft))])
  stroke(pen, crimson, 0.4, dashes: [0.1, 1.2])
  at(pen, origin, () => {
    shape(
      pen,
      "M0 0C-4 -9 -10 -13 -10 -20A10 10 0 1 1 10 -20C10 -13 4 -9 0 0Z",
      crimson,
      outline: "#fff",
      width: 1.6,
    )
    shape(pen, "M-3.5 -20A3.5 3.5 0 1 0 3.5 -20A3.5 3.5 0 1 0 -3.5 -20", "#fff", outline: "#fff")
  })
}
