import ../rules/trust { Cue }

// Each cue has one color wherever it's shown. style.css has the same three.
pub table cue_color(cue: Cue?) -> Str {
  some(:sun)       => "#dd8a00"
  some(:landmarks) => "#1b8757"
  some(:compass)   => "#7442c8"
  none             => "#7b7b80"
}

pub const crimson = "#b8382c"
