// The map is two canvases. The land is painted once. The weather goes on the overlay, along with
// all that has to show through it.
import browser
import extra/zoomable { Zoom, Zoomable }
import ../paint/air { paint_air, paint_snow }
import ../paint/buildings { paint_buildings }
import ../paint/drawing { Pen, fresh_pen }
import ../paint/planning { paint_known_country, paint_race_flag, paint_reach, paint_release_point }
import ../paint/terrain { paint_terrain }
import ../paint/traces { paint_flight, paint_strays }
import ../rules/county
import ../rules/geometry { Point }
import ../rules/senses { Conditions }
import ../rules/sky { Sky }
import ../state/planner
import ../state/playback
import ../state/session
import ./loft_flock { LoftFlock }

fn paint_county(canvas: HTMLCanvasElement) { paint_terrain(fresh_pen(canvas) else return) }

fn paint_plan(pen: Pen) {
  launch = planner.launch
  paint_air(pen, launch.conditions(), 0.0)
  paint_known_country(pen, launch.birds)
  if planner.is_choosing_place { paint_reach(pen, session.game.reach()) }
  paint_buildings(pen)
  paint_race_flag(pen, planner.race)
  paint_release_point(pen, launch.origin)
  paint_strays(pen, launch.birds)
}

fn paint_winter(pen: Pen) {
  paint_snow(pen)
  paint_air(
    pen,
    Conditions { sky: Sky { weather: :clear }, declination: session.game.declination() },
    0.0,
  )
  paint_known_country(pen, session.game.birds)
  paint_buildings(pen)
  paint_race_flag(pen, planner.race)
}

fn paint_playback(pen: Pen) {
  (some(flight), some(followed)) = (playback.flight, playback.followed) else return
  paint_air(pen, flight.launch.conditions(), playback.time)
  paint_known_country(pen, [followed.bird])
  paint_buildings(pen)
  paint_flight(pen, flight, followed, playback.time)
}

live is_choosing = planner.is_choosing_place and not playback.is_showing

var zoom = Zoom()
var zoom_at_press = Zoom()
var pin_before_click: Point? = none

fn click_map(event: PointerEvent) {
  // Only the second half of a double click zooms, and by then the first has moved the pin.
  if @zoom != @zoom_at_press {
    if @is_choosing { planner.move_pin(@pin_before_click) }
    return
  }

  place = Point(event.x / event.width * county.width, event.y / event.height * county.height)
  if playback.is_showing {
    playback.follow_trace_near(place)
  } else if @is_choosing {
    @pin_before_click = planner.pin
    planner.move_pin(place)
  }
}

pub view CountyMap() {
  task repaint {
    restart on planner.launch,
      session.game.stage,
      playback.is_showing,
      playback.time,
      playback.followed?.bird.id

    await next_draw()
    pen = fresh_pen(document.element("canvas#overlay")) else return
    if playback.is_showing {
      paint_playback(pen)
    } else if session.game.stage == :planning {
      paint_plan(pen)
    } else {
      paint_winter(pen)
    }
  }

  <Zoomable label="Map of the county" most={4.0} zoom={edit @zoom}>
    <div class="sheet" class.choosing={@is_choosing}>
      <canvas
        id="county"
        width="2000"
        height="1400"
        aria-hidden="true"
        on.mount={paint_county(element)}
      ></canvas>
      <canvas
        id="overlay"
        width="2000"
        height="1400"
        role="presentation"
        on.pointerdown={@zoom_at_press = @zoom}
        on.click={click_map(event)}
      ></canvas>
      if not playback.is_showing {
        <LoftFlock count={session.game.birds.count(bird => bird.whereabouts == :home)}/>
      }
    </div>
  </Zoomable>
}
