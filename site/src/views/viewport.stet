// How the map lies on the screen: its size, the player's zoom, and where the zoom buttons are.
import browser
import page
import extra/zoomable { Zoomable }
import extra/zoomable/zoom { Extent, Zoom, drawn_at }
import ../paint/arranging { Area }
import ../paint/names { Screen }

pub var zoom = Zoom()

// These are in pixels from the frame's top left corner.
var frame = Area {}
var buttons = Area {}

pub live screen = screen_for(@frame, @buttons, @zoom)

fn screen_for(seen: Area, covered: Area, zoomed: Zoom) -> Screen {
  left = -drawn_at(0.0, zoomed.x, zoomed.scale, Extent(seen.right, seen.right))
  top = -drawn_at(0.0, zoomed.y, zoomed.scale, Extent(seen.bottom, seen.bottom))
  Screen {
    width: seen.right * zoomed.scale,
    window: seen.shifted(left, top),
    buttons: covered.shifted(left, top),
  }
}

fn watch_size(sheet: HTMLElement) { ResizeObserver(_ => measure()).observe(sheet) }

fn measure() {
  outer = page.rect("#map .zoomable-frame") else return
  inner = page.rect("#map .zoomable-buttons") else return
  @frame = Area { right: outer.width, bottom: outer.height }
  @buttons =
    Area { right: inner.width, bottom: inner.height }.shifted(inner.x - outer.x, inner.y - outer.y)
}

pub view Viewport(children: view()) {
  <Zoomable label="Map of the county" most={4.0} zoom={edit @zoom}>
    <div class="sheet" on.mount={watch_size(element)}>children()</div>
  </Zoomable>
}
