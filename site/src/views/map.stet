// The map is three canvases. The land is painted once. The air has the weather, and the buildings
// that show through it. The overlay has what goes over the places' names, such as the traces.
import browser
import extra/zoomable { Zoom }
import ../paint/air { paint_air, paint_snow, rose_names }
import ../paint/birds {
  Figure, bird_names, bird_near, bird_radius, flight_figures, paint_birds, stray_figures,
}
import ../paint/buildings { building_names, loft_name, paint_buildings }
import ../paint/drawing { Pen, fresh_pen }
import ../paint/names { Label, Name, lay_out }
import ../paint/planning {
  paint_known_country, paint_race_flag, paint_reach, paint_release_point, race_name,
}
import ../paint/scope { Scope }
import ../paint/terrain { paint_terrain, terrain_names }
import ../paint/traces { paint_flight }
import ../rules/county
import ../rules/geometry { Point }
import ../rules/races { race_of }
import ../rules/senses { Conditions }
import ../rules/sky { Sky }
import ../state/planner
import ../state/playback
import ../state/session
import ./loft_flock { LoftFlock }
import ./map_names { MapNames, measure }
import ./scale_bar { ScaleBar, scale_bar_area, scale_name }
import ./viewport { Viewport }

live figures: List<Figure> = if not playback.is_showing {
  if session.game.stage == :planning {
    stray_figures(viewport.screen, session.game.birds)
  } else {
    []
  }
} else if playback.flight is some(flight) and playback.followed is some(followed) {
  flight_figures(viewport.screen, flight, followed, playback.time)
} else {
  []
}

// The race point is named wherever it's marked: by its flag, or as the start of its race.
live race_names: List<Name> = if not playback.is_showing {
  [race_name(planner.race)]
} else if playback.flight?.launch.date is some(date) and date.is_race_day() {
  [race_name(race_of(date.season))]
} else {
  []
}

// The earlier ones have the first choice of room.
live names = [scale_name(viewport.scope), loft_name]
  + @race_names
  + bird_names(@figures, viewport.screen)
  + terrain_names
  + rose_names
  + building_names

fn paint_county(canvas: HTMLCanvasElement) { paint_terrain(fresh_pen(canvas) else return) }

fn paint_weather(pen: Pen) {
  if playback.is_showing {
    (some(flight), some(followed)) = (playback.flight, playback.followed) else return
    paint_air(pen, flight.launch.conditions(), F64(playback.minute))
    paint_known_country(pen, [followed.bird])
  } else if session.game.stage == :planning {
    paint_air(pen, planner.launch.conditions(), 0.0)
    paint_known_country(pen, planner.launch.birds)
    if planner.is_choosing_place { paint_reach(pen, session.game.reach()) }
  } else {
    paint_snow(pen)
    paint_air(
      pen,
      Conditions { sky: Sky { weather: :clear }, declination: session.game.declination() },
      0.0,
    )
    paint_known_country(pen, session.game.birds)
  }
}

fn paint_marks(pen: Pen) {
  if playback.is_showing {
    (some(flight), some(followed)) = (playback.flight, playback.followed) else return
    paint_flight(pen, viewport.scope, flight, followed, playback.time)
  } else {
    paint_race_flag(pen, planner.race)
    if session.game.stage == :planning { paint_release_point(pen, planner.launch.origin) }
  }
}

live is_choosing = planner.is_choosing_place and not playback.is_showing

var zoom_at_press = Zoom()
var pin_before_click = planner.Pin {}

// How far a click may miss by, on the sheet.
const leeway = 5.0

// A bird comes before a trace that passes under it. One that's off the map may have no trace in
// view, so a near miss counts for birds too.
fn bird_clicked(point: Point) -> Int? {
  bird_near(@figures, point, bird_radius)
    else playback.trace_near(viewport.scope.place_under(point), leeway * viewport.scope.stretch)
    else bird_near(@figures, point, leeway)
}

fn click_map(event: PointerEvent) {
  // Only the second half of a double click zooms, and by then the first has moved the pin.
  if viewport.zoom != @zoom_at_press {
    if @is_choosing { planner.put_pin(@pin_before_click) }
    return
  }

  point = Point(event.x / event.width * county.width, event.y / event.height * county.height)
  if playback.is_showing {
    playback.follow(bird_clicked(point) else return)
  } else if @is_choosing {
    @pin_before_click = planner.pin
    planner.move_pin(viewport.scope.place_under(point))
  }
}

// These two canvases shrink into their part of the sheet as the map draws back.
view Land(scope: Scope) {
  // The clouds are slow, so they move once a minute and not every frame.
  task repaint {
    restart on planner.launch,
      session.game.stage,
      playback.is_showing,
      playback.launch,
      playback.minute,
      playback.followed?.bird.id

    await next_draw()
    pen = fresh_pen(document.element("canvas#air")) else return
    paint_weather(pen)
    paint_buildings(pen)
  }

  corner = scope.on_sheet(Point(0.0, 0.0))

  <div
    class="land"
    style.translate="{corner.x / county.width * 100.0}% {corner.y / county.height * 100.0}%"
    style.scale="{1.0 / scope.stretch}"
  >
    <canvas
      id="county"
      width="2000"
      height="1400"
      aria-hidden="true"
      on.mount={paint_county(element)}
    ></canvas>
    <canvas id="air" width="2000" height="1400" aria-hidden="true"></canvas>
  </div>
}

// Every trace in a race starts beside the race point's name, and would hide it.
fn is_over_traces(label: Label) -> Bool { label.lettering is :bird | :race }

pub view CountyMap() {
  var labels = List<Label>()
  var ruler = document.create_element("canvas").get_context("2d")

  task letter {
    restart on @names, viewport.screen

    pen = @ruler else return
    @labels =
      lay_out(@names, viewport.screen, scale_bar_area(viewport.screen), name => measure(pen, name))
  }

  task repaint {
    restart on planner.launch,
      session.game.stage,
      playback.is_showing,
      playback.launch,
      playback.time,
      playback.followed?.bird.id,
      viewport.scope,
      @figures

    await next_draw()
    pen = fresh_pen(document.element("canvas#overlay")) else return
    paint_marks(pen)
    paint_birds(pen, @figures)
  }

  <Viewport>
    <Land scope={viewport.scope}/>
    <ScaleBar scope={viewport.scope}/>
    <MapNames labels={@labels.filter(it => not is_over_traces(it))} width={viewport.screen.width}/>
    <canvas
      id="overlay"
      width="2000"
      height="1400"
      role="presentation"
      class.choosing={@is_choosing}
      on.pointerdown={@zoom_at_press = viewport.zoom}
      on.click={click_map(event)}
    ></canvas>
    <MapNames labels={@labels.filter(is_over_traces)} width={viewport.screen.width}/>
    if not playback.is_showing {
      <LoftFlock count={session.game.birds.count(bird => bird.whereabouts == :home)}/>
    }
  </Viewport>
}
