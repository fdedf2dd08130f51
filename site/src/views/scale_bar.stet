// The scale bar, in the map's bottom left corner.
import ../paint/arranging { Area }
import ../paint/names { Name, Screen }
import ../rules/county { height, width }
import ../rules/geometry { Point }

pub const scale_name = Name {
  text: "20 km",
  lettering: :scale,
  place: Point(16.0, 133.7),
  drop: -1.7,
  is_needed: true,
}

pub fn scale_bar_area(screen: Screen) -> Area {
  (start, end) = (screen.pixel_of(Point(5.7, 133.7)), screen.pixel_of(Point(26.3, 135.3)))
  Area { left: start.x, top: start.y, right: end.x, bottom: end.y }
}

pub view ScaleBar() {
  <svg class="layer" viewBox="0 0 {width} {height}" aria-hidden="true">
    <path id="scale-bar" d="M6 134V135H26V134" fill="none" stroke="#3a3028" stroke-width="0.22"/>
  </svg>
}
