// What a click on the map does. It follows a bird in a flight, and moves the pin in a toss's plan.
import extra/zoomable { Zoom }
import ../rules/county
import ../rules/geometry { Point }
import ../state/planner
import ../state/playback
import ./map_picking { bird_clicked }
import ./map_scene
import ./viewport

var zoom_at_press = Zoom()

pub fn press() { @zoom_at_press = viewport.zoom }

pub fn click(event: PointerEvent) {
  scene = map_scene.scene

  // Only the second half of a double click zooms, and by then the first has moved the pin.
  if viewport.zoom != @zoom_at_press {
    if scene.can_move_pin { planner.take_back_click() }
    return
  }

  point = Point(event.x / event.width * county.width, event.y / event.height * county.height)
  if scene.overlay.traces is some(traces) {
    playback.follow(bird_clicked(scene.overlay.figures, traces, point) else return)
  } else if scene.can_move_pin {
    planner.choose_by_click(viewport.scope.place_under(point))
  }
}
