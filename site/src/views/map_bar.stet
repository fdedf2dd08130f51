// The bar under the map, with the key to its colors and the controls for replaying a flight.
import icons { Icon }
import ../rules/journey { dusk }
import ../rules/trust { Cue }
import ../state/planner
import ../state/playback
import ../state/session

pub view MapBar() {
  <div class="map-bar">
    if playback.is_showing {
      <Controls/>
    } else {
      <p id="map-hint">
        if planner.is_choosing_place {
          "Click the map to move the pin, up to {session.game.reach()} km out. "
        }
        if session.game.birds.any(bird => not bird.known.is_empty()) {
          "The fuller a green ring, the more birds know that landmark."
        }
      </p>
    }
    <ul class="key" aria-label="Colors">
      for cue in Cue.all { <li class="cue-{cue.name}">{cue.label}</li> }
      if playback.is_showing { <li>"No cue"</li> }
    </ul>
  </div>
}

view Controls() {
  // A drag past the end lands the flight. If the slider shrank under the pointer, the rest of the
  // drag would wind the flight back.
  var dragged_span: Size? = none

  (label, icon) = if playback.is_playing {
    ("Pause", icons.pause)
  } else if playback.minute == playback.last_minute {
    ("Replay", icons.rotate_ccw)
  } else {
    ("Play", icons.play)
  }

  <button class="icon small" aria-label={label} on.click={playback.play_or_pause()}>
    <Icon name={icon}/>
  </button>
  <input
    type="range"
    aria-label="Minutes since the release"
    min="0"
    max={@dragged_span else playback.span}
    value={playback.minute}
    on.pointerdown={@dragged_span = playback.span}
    on.pointerup={@dragged_span = none}
    on.pointercancel={@dragged_span = none}
    on.input={playback.seek(F64(value))}
  />
  <span id="clock">
    if playback.minute == dusk { "Dusk" } else { "{playback.minute} min" }
  </span>
}
