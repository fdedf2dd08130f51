// Draws the scene on three canvases, with its names between them. The land is painted once, and the
// air and the overlay whenever their part of the scene changes.
import browser
import ../paint/air { rose_names }
import ../paint/birds { bird_names }
import ../paint/buildings { building_names, loft_name }
import ../paint/drawing { fresh_pen }
import ../paint/layers { paint_air_layer, paint_overlay }
import ../paint/names { Label, Name, lay_out }
import ../paint/planning { race_name }
import ../paint/scope { Scope }
import ../paint/terrain { paint_terrain, terrain_names }
import ../rules/county
import ../rules/geometry { Point }
import ./loft_flock { LoftFlock }
import ./map_names { MapNames, measure }
import ./map_pointer
import ./map_scene
import ./scale_bar { ScaleBar, scale_bar_area, scale_name }
import ./viewport { Viewport }

// The scene changes at every frame of a flight, so each part is followed by itself.
live air = map_scene.scene.air
live overlay = map_scene.scene.overlay
live flock = map_scene.scene.flock
live can_move_pin = map_scene.scene.can_move_pin

live race_names: List<Name> = if map_scene.scene.race is some(race) {
  [race_name(race)]
} else {
  []
}

// The earlier ones have the first choice of room.
live names = [scale_name(viewport.scope), loft_name]
  + @race_names
  + bird_names(@overlay.figures, viewport.screen)
  + terrain_names
  + rose_names
  + building_names

fn paint_county(canvas: HTMLCanvasElement) { paint_terrain(fresh_pen(canvas) else return) }

// These two canvases shrink into their part of the sheet as the map draws back.
view Land(scope: Scope) {
  task repaint {
    restart on @air

    await next_draw()
    paint_air_layer(fresh_pen(document.element("canvas#air")) else return, @air)
  }

  corner = scope.on_sheet(Point(0.0, 0.0))

  <div
    class="land"
    style.translate="{corner.x / county.width * 100.0}% {corner.y / county.height * 100.0}%"
    style.scale="{1.0 / scope.stretch}"
  >
    <canvas
      id="county"
      width="2000"
      height="1400"
      aria-hidden="true"
      on.mount={paint_county(element)}
    ></canvas>
    <canvas id="air" width="2000" height="1400" aria-hidden="true"></canvas>
  </div>
}

// Every trace in a race starts beside the race point's name, and would hide it.
fn is_over_traces(label: Label) -> Bool { label.lettering is :bird | :race }

pub view CountyMap() {
  var labels = List<Label>()
  var ruler = document.create_element("canvas").get_context("2d")

  task letter {
    restart on @names, viewport.screen

    pen = @ruler else return
    @labels =
      lay_out(@names, viewport.screen, scale_bar_area(viewport.screen), name => measure(pen, name))
  }

  task repaint {
    restart on @overlay

    await next_draw()
    paint_overlay(fresh_pen(document.element("canvas#overlay")) else return, @overlay)
  }

  <Viewport>
    <Land scope={viewport.scope}/>
    <ScaleBar scope={viewport.scope}/>
    <MapNames labels={@labels.filter(it => not is_over_traces(it))} width={viewport.screen.width}/>
    <canvas
      id="overlay"
      width="2000"
      height="1400"
      role="presentation"
      class.choosing={@can_move_pin}
      on.pointerdown={map_pointer.press()}
      on.click={map_pointer.click(event)}
    ></canvas>
    <MapNames labels={@labels.filter(is_over_traces)} width={viewport.screen.width}/>
    if @flock is some(count) { <LoftFlock count={count}/> }
  </Viewport>
}
