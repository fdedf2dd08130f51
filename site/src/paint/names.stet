// The names on the map. They're laid out here, in pixels, and drawn as text between the canvases.
import ../rules/county
import ../rules/geometry { Point }
import ./drawing { kilometers_per_dot }

// A size is in dots.
pub table Lettering | size: F64 | slant: Literal | weight: Literal | color: Literal
    | halo: Literal {
  landmark  | 12.0 | "normal" | "normal" | "#3a3028" | "#f3ead0"
  host      | 11.5 | "italic" | "normal" | "#4c6378" | "#f3ead0"
  loft      | 14.0 | "normal" | "bold"   | "#8f271d" | "#f3ead0"
  race      | 13.0 | "normal" | "bold"   | "#3a3028" | "#f3ead0"
  bird      | 13.0 | "normal" | "bold"   | "#fffdf6" | "#3a3028"
  sea       | 15.0 | "italic" | "normal" | "#5f8a8c" | "none"
  moor      | 13.0 | "italic" | "normal" | "#8f4526" | "none"
  moor_note | 11.0 | "italic" | "normal" | "#8f4526" | "none"
  north     | 15.0 | "normal" | "bold"   | "#3a3028" | "none"
  needle    | 13.0 | "italic" | "normal" | "#4f2a92" | "none"
  scale     | 12.0 | "normal" | "normal" | "#3a3028" | "none"
}

// A name is centered `drop` kilometers below its place, or above if that's negative.
pub data Name { text: Text, lettering: Lettering, place: Point, drop: F64 = 0.0 }

// A name as it's written, in pixels from the map's top left corner.
pub data Label { text: Text, lettering: Lettering, size: F64, center: Point }

// `width` is the map's, in pixels.
pub fn lay_out(names: [Name], width: F64) -> List<Label> {
  scale = width / county.width
  names.map(name => Label {
    text: name.text,
    lettering: name.lettering,
    size: name.lettering.size * kilometers_per_dot * scale,
    center: Point(name.place.x * scale, (name.place.y + name.drop) * scale),
  })
}
