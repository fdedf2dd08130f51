// The scale bar, in the map's bottom left corner.
import ../paint/arranging { Area }
import ../paint/names { Name }
import ../paint/scope { Scope }
import ../paint/screen { Screen }
import ../rules/county { height, width }
import ../rules/geometry { Point }

// A round distance that keeps the bar about as long, however far the map has drawn back.
fn kilometers(scope: Scope) -> Int {
  [20, 50, 100, 200, 500].first_where(it => F64(it) >= 14.0 * scope.stretch) else 1000
}

const left_end = 6.0

fn right_end(scope: Scope) -> F64 { left_end + F64(kilometers(scope)) / scope.stretch }

pub fn scale_name(scope: Scope) -> Name {
  place = Point((left_end + right_end(scope)) / 2.0, 133.7)
  Name { text: "{kilometers(scope)} km", lettering: :scale, place, drop: -1.7, is_needed: true }
}

pub fn scale_bar_area(screen: Screen) -> Area {
  screen.area_between(Point(left_end - 0.3, 133.7), Point(right_end(screen.scope) + 0.3, 135.3))
}

pub view ScaleBar(scope: Scope) {
  <svg class="layer" viewBox="0 0 {width} {height}" aria-hidden="true">
    <path
      id="scale-bar"
      d="M{left_end} 134V135H{right_end(scope)}V134"
      fill="none"
      stroke="#3a3028"
      stroke-width="0.22"
    />
  </svg>
}
