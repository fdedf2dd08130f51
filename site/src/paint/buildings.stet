// The landmarks and the lofts.
import browser
import ../rules/county { Host, Landmark, Shape, loft }
import ../rules/geometry { Point }
import ./drawing { Pen, at, shape }
import ./names { Name }

table outline(kind: Shape) -> Str {
  :steeple    => "M-9 7V-4L-5.5 -15L-2 -4V7ZM-2 7V-1H7L10 2V7ZM-5.5 -2V0M3 3V5"
  :windmill   => "M-5 8L-3 -5L0 -8L3 -5L5 8ZM-9 -14L9 4M9 -14L-9 4M-9 -14L-11 -11L-4 -6M9 -14L6 -16L1 -9"
  :castle     => "M-9 7V-9H-6V-6H-4V-9H-1V-2H3V-6H5V-4H7V-6H9V7ZM-2 7V4Q0 1 2 4V7"
  :stones     => "M-9 7L-8 -4H-4V7ZM0 7V-4H4V7ZM-10 -4V-8H6V-4ZM7 7L8 0L11 1V7Z"
  :lighthouse => "M-5 8L-3 -7H3L5 8ZM-3 -7V-11L0 -14L3 -11V-7ZM-4 1H4M6 -11L11 -13M-6 -11L-11 -13"
  :wreck      => "M-11 -1L9 3L6 8H-7ZM-2 1L2 -13M-4 -10L7 -7M-13 8H12"
  :chimney    => "M-9 7V0L-4 -3V0L1 -3V7ZM2 7L3 -13H6L7 7Z"
  :bridge     => "M-12 -4H12V6H9Q9 -1 5 -1T1 6H-1Q-1 -1 -5 -1T-9 6H-12Z"
  :oak        => "M-2 8L-1 2C-12 4 -12 -6 -6 -7C-6 -15 6 -15 6 -7C12 -6 12 4 1 2L2 8Z"
}

const dovecote = "M-6 -4H6V4H-6ZM0 4V10M-2 0H2"
const roof = "M-8 -4L0 -11L8 -4Z"

pub const loft_name = Name {
  text: "Your loft",
  lettering: :loft,
  place: loft,
  drop: 5.2,
  is_needed: true,
}

pub const building_names: List<Name> = Landmark.all.map(it => Name {
  text: it.label,
  lettering: :landmark,
  place: it.place(),
  drop: 3.4,
}) + Host.all.map(it => Name { text: it.label, lettering: :host, place: it.place(), drop: 3.2 })

pub fn paint_buildings(pen: Pen) {
  for landmark in Landmark.all {
    color = if landmark.shape == :oak { "#9db57c" } else { "#fffaf0" }
    at(pen, landmark.place(), () => shape(pen, outline(landmark.shape), color))
  }

  for host in Host.all { paint_loft(pen, host.place(), "#7d94a8", 0.8) }
  paint_loft(pen, loft, "#b8382c", 1.7)
}

fn paint_loft(pen: Pen, place: Point, color: Str, size: F64) {
  at(pen, place, () => {
    shape(pen, dovecote, "#fffaf0")
    shape(pen, roof, color)
  }, size: size)
}
