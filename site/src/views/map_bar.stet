// The bar under the map, with the key to its colors and the controls for replaying a flight.
import icons { Icon }
import ../rules/journey { dusk }
import ../rules/trust { Cue }
import ../state/playback

pub view MapBar() {
  <div class="map-bar">
    if playback.is_showing {
      <Controls/>
    } else {
      <p>"The fuller a landmark’s green ring, the more of the birds know it."</p>
    }
    <ul class="key" aria-label="Colors">
      for cue in Cue.all { <li class="cue-{cue.name}">{cue.label}</li> }
      if playback.is_showing { <li>"No cue"</li> }
    </ul>
  </div>
}

view Controls() {
  (label, icon) = if playback.is_playing {
    ("Pause", icons.pause)
  } else if playback.minute == playback.last_minute {
    ("Replay", icons.rotate_ccw)
  } else {
    ("Play", icons.play)
  }

  <button class="icon small" aria-label={label} on.click={playback.play_or_pause()}>
    <Icon name={icon}/>
  </button>
  <input
    type="range"
    aria-label="Minutes since the release"
    min="0"
    max={playback.last_minute}
    value={playback.minute}
    on.input={playback.seek(F64(value))}
  />
  <span id="clock">
    if playback.minute == dusk { "Dusk" } else { "{playback.minute} min" }
  </span>
}
