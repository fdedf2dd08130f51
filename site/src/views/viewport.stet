// How the map lies on the screen: its size, the player's zoom, where the zoom buttons are, and how
// far it has drawn back.
import browser
import page
import extra/zoomable { Zoomable }
import extra/zoomable/zoom { Extent, Zoom, drawn_at }
import ../paint/arranging { Area }
import ../paint/scope { Scope, scope_holding }
import ../paint/screen { Screen }
import ../state/playback

pub var zoom = Zoom()

// These are in pixels from the frame's top left corner.
var frame = Area {}
var buttons = Area {}

// The share of the frame's height that the buttons take up. It's 0 until they've been measured.
live footing = if @buttons.top > 0.0 { min(1.0 - @buttons.top / @frame.bottom, 0.5) } else { 0.0 }

pub live scope = if playback.is_showing and playback.followed is some(journey) {
  scope_holding(journey.track(playback.time), @footing)
} else {
  Scope {}
}

pub live screen = zoomed_screen()

fn zoomed_screen() -> Screen {
  left = -drawn_at(0.0, @zoom.x, @zoom.scale, Extent(@frame.right, @frame.right))
  top = -drawn_at(0.0, @zoom.y, @zoom.scale, Extent(@frame.bottom, @frame.bottom))
  Screen {
    width: @frame.right * @zoom.scale,
    window: @frame.shifted(left, top),
    buttons: @buttons.shifted(left, top),
    scope: @scope,
  }
}

fn watch_size(sheet: HTMLElement) { ResizeObserver(_ => measure()).observe(sheet) }

fn measure() {
  outer = page.rect("#map .zoomable-frame") else return
  inner = page.rect("#map .zoomable-buttons") else return
  @frame = Area { right: outer.width, bottom: outer.height }
  @buttons =
    Area { right: inner.width, bottom: inner.height }.shifted(inner.x - outer.x, inner.y - outer.y)
}

pub view Viewport(children: view()) {
  <Zoomable label="Map of the county" most={4.0} zoom={edit @zoom}>
    <div class="sheet" on.mount={watch_size(element)}>children()</div>
  </Zoomable>
}
