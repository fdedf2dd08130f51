import browser
import extra/zoomable { Zoomable }
import ../paint/buildings { paint_buildings }
import ../paint/drawing { fresh_pen }
import ../paint/terrain { paint_terrain }

fn paint_county(canvas: HTMLCanvasElement) {
  pen = fresh_pen(canvas) else return
  paint_terrain(pen)
  paint_buildings(pen)
}

pub view CountyMap() {
  <Zoomable label="Map of the county" most={4.0}>
    <div class="sheet">
      <canvas
        id="county"
        width="2000"
        height="1400"
        aria-hidden="true"
        on.mount={paint_county(element)}
      ></canvas>
    </div>
  </Zoomable>
}
