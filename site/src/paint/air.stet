// What lies over the land: the weather, the evening light and the magnetic field.
import browser
import random
import ../rules/county { height, loft, width }
import ../rules/geometry { Point }
import ../rules/journey { dusk }
import ../rules/senses { Conditions }
import ../rules/sky { Cloud }
import ./colors { cue_color }
import ./drawing { Pen, at, below, circle, fill, ink, polyline, shape, stroke }
import ./names { Name }

pub fn paint_air(pen: Pen, conditions: Conditions, minute: F64) {
  if conditions.sky.weather == :overcast { paint_overcast(pen, minute) }
  paint_clouds(pen, conditions.sky.clouds, minute)

  paint_evening(pen, max(0.0, 1.0 - (F64(dusk) - minute) / 60.0))
  paint_field(pen, F64(conditions.declination))
  paint_rose(pen, conditions.declination)
}

// In the last hour, the dark closes in from the edges.
fn paint_evening(pen: Pen, darkness: F64) {
  if darkness == 0.0 { return }
  gloom = pen.create_radial_gradient(loft.x, loft.y, 45, loft.x, loft.y, 135)
  gloom.add_color_stop(0, "rgb(46 44 104 / 0)")
  gloom.add_color_stop(1, "rgb(46 44 104 / {darkness * 0.3})")
  pen.fill_style = gloom
  pen.fill_rect(0, 0, width, height)
}

fn paint_overcast(pen: Pen, minute: F64) {
  pen.fill_style = "rgb(150 170 202 / 0.25)"
  pen.fill_rect(0, 0, width, height)
  var rng = random.new(5)
  pen.begin_path()
  for _ in 0..12 {
    cloud = Cloud { start: Point(rng.float() * 220.0 - 25.0, rng.float() * height), radius: 26.0 }
    trace_puffs(pen, cloud.center(minute), cloud.radius)
  }

  fill(pen, "rgb(246 249 255 / 0.17)")
}

// All the clouds go in one path, so that they merge where they overlap.
fn paint_clouds(pen: Pen, clouds: [Cloud], minute: F64) {
  pen.begin_path()
  for cloud in clouds { trace_puffs(pen, cloud.center(minute), cloud.radius) }
  fill(pen, "rgb(122 142 176 / 0.27)")

  pen.begin_path()
  for cloud in clouds {
    trace_puffs(pen, below(cloud.center(minute), -1.2), cloud.radius - 2.5)
  }

  fill(pen, "rgb(250 252 255 / 0.3)")
}

// A ring of puffs, which keeps within a kilometer or so of the circle that hides the sun.
fn trace_puffs(pen: Pen, center: Point, radius: F64) {
  edge = radius - 1.2
  start = center.moved(radius * 40.0, edge)
  var bearing = radius * 40.0
  pen.move_to(start.x, start.y)
  for span in [34.0, 22.0, 38.0, 26.0, 30.0, 40.0, 20.0, 32.0, 36.0, 24.0, 33.0, 25.0] {
    left = center.moved(bearing + span * 0.18, edge * (1.0 + span / 210.0))
    right = center.moved(bearing + span * 0.82, edge * (1.0 + span / 210.0))
    bearing += span
    end = center.moved(bearing, edge)
    pen.bezier_curve_to(left.x, left.y, right.x, right.y, end.x, end.y)
  }
}

// Faint lines across the whole county, with arrows toward magnetic north.
fn paint_field(pen: Pen, declination: F64) {
  color = "rgb(116 66 200 / 0.16)"
  for line in -7..=7 {
    middle = loft.moved(declination + 90.0, F64(line) * 18.0 + 9.0)
    polyline(pen, [middle.moved(declination, -130.0), middle.moved(declination, 130.0)])
    stroke(pen, color, 0.16)
    for arrow in -3..=3 {
      place = middle.moved(declination, F64(arrow) * 40.0 + F64(line % 2) * 20.0)
      at(
        pen,
        place,
        () => shape(pen, "M0 -5L3 4L0 2L-3 4Z", color, outline: color),
        bearing: declination,
      )
    }
  }
}

const rose = Point(19.0, 101.0)

pub const rose_names: List<Name> = [
  Name { text: "N", lettering: :north, place: rose, drop: -13.2 },
  Name { text: "Magnetic north", lettering: :needle, place: rose, drop: 13.8 },
]

fn paint_rose(pen: Pen, declination: Int) {
  circle(pen, rose, 11.0)
  fill(pen, "#f6efdb")
  stroke(pen, ink, 0.2)

  // The wedge is the whole way that the needle has come from true north.
  pen.begin_path()
  pen.move_to(rose.x, rose.y)
  (north, needle) = ((-90.0).to_radians(), (F64(declination) - 90.0).to_radians())
  pen.arc(rose.x, rose.y, 9.4, north, needle, counterclockwise: declination < 0)
  fill(pen, "rgb(116 66 200 / 0.2)")

  for tick in 0..36 {
    bearing = F64(tick) * 10.0
    polyline(pen, [
      rose.moved(bearing, if tick % 9 == 0 { 8.6 } else { 10.0 }),
      rose.moved(bearing, 11.0),
    ])
    stroke(pen, ink, 0.14)
  }

  star = "M0 -40L6 -6L40 0L6 6L0 40L-6 6L-40 0L-6 -6Z"
  at(pen, rose, () => shape(pen, star, "rgb(255 255 255 / 0.5)", outline: "#b3a381", width: 0.8))
  at(pen, rose, () => {
    shape(pen, "M0 -48L7 0H-7Z", cue_color(:compass))
    shape(pen, "M0 34L7 0H-7Z", "#fffaf0")
  }, bearing: F64(declination))
}

pub fn paint_snow(pen: Pen) {
  pen.fill_style = "rgb(240 247 255 / 0.55)"
  pen.fill_rect(0, 0, width, height)
  var rng = random.new(3)
  for _ in 0..500 {
    circle(pen, Point(rng.float() * width, rng.float() * height), 0.15 + rng.float() * 0.3)
    fill(pen, "#fff")
  }
}
