// The map's names are text and not paint, so that they stay sharp at any zoom.
import ../paint/names { Label }

// `width` is the map's, in pixels.
pub view MapNames(labels: [Label], width: F64) {
  <svg class="layer names" viewBox="0 0 {width} {width * 0.7}" aria-hidden="true">
    for i, label in labels key i {
      <text
        class="name-{label.lettering.name}"
        x={label.center.x}
        y={label.center.y}
        font-size={label.size}
        font-style={label.lettering.slant}
        font-weight={label.lettering.weight}
        fill={label.lettering.color}
        stroke={label.lettering.halo}
      >
        {label.text}
      </text>
    }
  </svg>
}
