// The map's names are text and not paint, so that they stay sharp at any zoom.
import browser
import ../paint/drawing { Pen }
import ../paint/names { Label, Name }

// style.css has the same fonts, as --font-heading.
const serif = "'Iowan Old Style', Palatino, Georgia, 'Liberation Serif', serif"

// How wide a name is, in its own type's size.
pub fn measure(ruler: Pen, name: Name) -> F64 {
  ruler.font = "{name.lettering.slant} {name.lettering.weight} 100px {serif}"
  ruler.measure_text(name.text).width / 100.0
}

// `width` is the map's, in pixels.
pub view MapNames(labels: [Label], width: F64) {
  <svg class="layer names" viewBox="0 0 {width} {width * 0.7}" aria-hidden="true">
    for i, label in labels key i {
      <text
        class="name-{label.lettering.name}"
        x={label.area.center().x}
        y={label.area.center().y}
        font-size={label.size}
        font-style={label.lettering.slant}
        font-weight={label.lettering.weight}
        fill={label.lettering.color}
        stroke={label.lettering.halo}
      >
        {label.text}
      </text>
    }
  </svg>
}
