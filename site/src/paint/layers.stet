// The two canvases that change. Each is painted from one value and nothing else, so it needs
// painting again just when that value changes.
import browser
import ../rules/bird { Bird }
import ../rules/geometry { Point }
import ../rules/races { Race }
import ../rules/senses { Conditions }
import ./air { paint_air, paint_snow }
import ./birds { Figure, paint_birds }
import ./buildings { paint_buildings }
import ./drawing { Pen }
import ./planning { paint_known_country, paint_race_flag, paint_reach, paint_release_point }
import ./traces { Traces, paint_traces }

// What lies over the land, under the places' names. The country that `birds` know is shaded, and
// all that's beyond the van's `reach` is dimmed.
pub data Air {
  has_snow: Bool = false,
  conditions: Conditions,
  minute: F64 = 0.0,
  birds: List<Bird>,
  reach: Int? = none,
}

// The buildings go on this canvas, so that they show through the weather.
pub fn paint_air_layer(pen: Pen, shown: Air?) {
  if shown is some(air) {
    if air.has_snow { paint_snow(pen) }
    paint_air(pen, air.conditions, air.minute)
    paint_known_country(pen, air.birds)
    if air.reach is some(reach) { paint_reach(pen, reach) }
  }

  paint_buildings(pen)
}

// What goes over the places' names.
pub data Overlay {
  traces: Traces? = none,
  race_flag: Race? = none,
  pin: Point? = none,
  figures: List<Figure> = [],
}

pub fn paint_overlay(pen: Pen, overlay: Overlay) {
  if overlay.traces is some(traces) { paint_traces(pen, traces) }
  if overlay.race_flag is some(race) { paint_race_flag(pen, race) }
  if overlay.pin is some(pin) { paint_release_point(pen, pin) }
  paint_birds(pen, overlay.figures)
}
