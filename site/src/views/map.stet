// The map is three canvases. The land is painted once. The air has the weather, and the buildings
// that show through it. The overlay has what goes over the places' names, such as the traces.
import browser
import page
import extra/zoomable { Zoom, Zoomable }
import ../paint/air { paint_air, paint_snow, rose_names }
import ../paint/buildings { building_names, loft_name, paint_buildings }
import ../paint/drawing { Pen, fresh_pen }
import ../paint/names { Name, lay_out }
import ../paint/planning {
  paint_known_country, paint_race_flag, paint_reach, paint_release_point, race_name,
}
import ../paint/terrain { paint_terrain, terrain_names }
import ../paint/traces {
  Figure, bird_names, flight_figures, paint_birds, paint_flight, stray_figures,
}
import ../rules/county
import ../rules/geometry { Point }
import ../rules/senses { Conditions }
import ../rules/sky { Sky }
import ../state/planner
import ../state/playback
import ../state/session
import ./loft_flock { LoftFlock }
import ./map_names { MapNames }
import ./scale_bar { ScaleBar, scale_name }

live figures: List<Figure> = if not playback.is_showing {
  if session.game.stage == :planning { stray_figures(session.game.birds) } else { [] }
} else if playback.flight is some(flight) and playback.followed is some(followed) {
  flight_figures(flight, followed, playback.time)
} else {
  []
}

live race_names: List<Name> = if playback.is_showing { [] } else { [race_name(planner.race)] }

live place_names =
  [scale_name, loft_name] + @race_names + terrain_names + rose_names + building_names

fn paint_county(canvas: HTMLCanvasElement) { paint_terrain(fresh_pen(canvas) else return) }

fn paint_plan(air: Pen, overlay: Pen) {
  launch = planner.launch
  paint_air(air, launch.conditions(), 0.0)
  paint_known_country(air, launch.birds)
  if planner.is_choosing_place { paint_reach(air, session.game.reach()) }
  paint_race_flag(overlay, planner.race)
  paint_release_point(overlay, launch.origin)
}

fn paint_winter(air: Pen, overlay: Pen) {
  paint_snow(air)
  paint_air(
    air,
    Conditions { sky: Sky { weather: :clear }, declination: session.game.declination() },
    0.0,
  )
  paint_known_country(air, session.game.birds)
  paint_race_flag(overlay, planner.race)
}

fn paint_playback(air: Pen, overlay: Pen) {
  (some(flight), some(followed)) = (playback.flight, playback.followed) else return
  paint_air(air, flight.launch.conditions(), playback.time)
  paint_known_country(air, [followed.bird])
  paint_flight(overlay, flight, followed, playback.time)
}

live is_choosing = planner.is_choosing_place and not playback.is_showing

var zoom = Zoom()
var zoom_at_press = Zoom()
var pin_before_click: Point? = none

fn click_map(event: PointerEvent) {
  // Only the second half of a double click zooms, and by then the first has moved the pin.
  if @zoom != @zoom_at_press {
    if @is_choosing { planner.move_pin(@pin_before_click) }
    return
  }

  place = Point(event.x / event.width * county.width, event.y / event.height * county.height)
  if playback.is_showing {
    playback.follow_trace_near(place)
  } else if @is_choosing {
    @pin_before_click = planner.pin
    planner.move_pin(place)
  }
}

var frame_width = 0.0

// The map's width on the screen, in pixels.
live width = @frame_width * @zoom.scale

fn watch_size(sheet: HTMLElement) {
  ResizeObserver(_ => @frame_width = page.rect("#map .zoomable-frame")?.width else 0.0)
    .observe(sheet)
}

pub view CountyMap() {
  task repaint {
    restart on planner.launch,
      session.game.stage,
      playback.is_showing,
      playback.time,
      playback.followed?.bird.id

    await next_draw()
    air = fresh_pen(document.element("canvas#air")) else return
    overlay = fresh_pen(document.element("canvas#overlay")) else return
    if playback.is_showing {
      paint_playback(air, overlay)
    } else if session.game.stage == :planning {
      paint_plan(air, overlay)
    } else {
      paint_winter(air, overlay)
    }

    paint_buildings(air)
    paint_birds(overlay, @figures)
  }

  <Zoomable label="Map of the county" most={4.0} zoom={edit @zoom}>
    <div class="sheet" class.choosing={@is_choosing} on.mount={watch_size(element)}>
      <canvas
        id="county"
        width="2000"
        height="1400"
        aria-hidden="true"
        on.mount={paint_county(element)}
      ></canvas>
      <canvas id="air" width="2000" height="1400" aria-hidden="true"></canvas>
      <ScaleBar/>
      <MapNames labels={lay_out(@place_names, @width)} width={@width}/>
      <canvas
        id="overlay"
        width="2000"
        height="1400"
        role="presentation"
        on.pointerdown={@zoom_at_press = @zoom}
        on.click={click_map(event)}
      ></canvas>
      <MapNames labels={lay_out(bird_names(@figures), @width)} width={@width}/>
      if not playback.is_showing {
        <LoftFlock count={session.game.birds.count(bird => bird.whereabouts == :home)}/>
      }
    </div>
  </Zoomable>
}
