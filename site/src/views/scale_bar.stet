// The scale bar, in the map's bottom left corner.
import ../paint/names { Name }
import ../rules/county { height, width }
import ../rules/geometry { Point }

pub const scale_name = Name { text: "20 km", lettering: :scale, place: Point(16.0, 133.0) }

pub view ScaleBar() {
  <svg class="layer" viewBox="0 0 {width} {height}" aria-hidden="true">
    <path id="scale-bar" d="M6 134V135H26V134" fill="none" stroke="#3a3028" stroke-width="0.22"/>
  </svg>
}
