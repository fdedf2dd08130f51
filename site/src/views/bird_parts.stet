// The small pieces that show a bird, wherever it appears.
import ../rules/bird { Keenness, Plumage }
import ../rules/races { Medal }
import ../rules/trust { ByCue, Cue, Trust, misleading_error }

// The colors of the body, the wing and the head.
table feathers(plumage: Plumage) -> (Literal, Literal, Literal) {
  :blue_bar => ("#8494ab", "#b4c0d0", "#66768f")
  :chequer  => ("#5f6b80", "#8691a5", "#4a5568")
  :red      => ("#a65f45", "#c98d70", "#8c4934")
  :mealy    => ("#cdbdb2", "#e9dfd6", "#b08f7c")
  :white    => ("#f7f5f0", "#ffffff", "#efece5")
  :black    => ("#33343e", "#4b4d5a", "#26272f")
}

pub view Portrait(plumage: Plumage) {
  (body, wing, head) = feathers(plumage)

  <svg
    class="portrait"
    viewBox="0 0 48 44"
    aria-hidden="true"
    stroke="#3a3028"
    stroke-width="0.9"
    stroke-linejoin="round"
  >
    <path d="M26 35V41H30M22 35L21 41H25" fill="none" stroke="#c8564d" stroke-width="1.4"/>
    <path d="M30 9C29 18 16 21 2 34L4 37L15 34C26 39 41 35 41 22C41 17 39 14 39 10Z" fill={body}/>
    <path d="M29 14Q34 17 40 14.5L41 20Q33 23 26 18Z" fill="#4f9d86" stroke="none" opacity="0.75"/>
    <path d="M40 7.5L45.5 10.5L39 11.5Z" fill="#e5b98f"/>
    <path d="M29.5 13C28 1 41 1 40.5 9L39.5 14Q34 16 29.5 13Z" fill={head}/>
    <path d="M7 31C15 24 25 17 31 22C35 28 25 35 7 31Z" fill={wing}/>
    <path
      d="M16 26Q18 29 16 31.5M20 24Q22.5 28 20 31.5"
      fill="none"
      stroke={head}
      stroke-width="1.6"
    />
    <circle cx="36.2" cy="8" r="1.3" fill="#221c18" stroke="#f0973a"/>
  </svg>
}

pub view TrustBar(trust: Trust) {
  <span
    class="trust-bar"
    role="img"
    aria-label="Sun {trust.sun}%, landmarks {trust.landmarks}%, compass {trust.compass}%"
  >
    for cue in Cue.all {
      <span class="cue-{cue.name}" style.width="{trust.of(cue)}%"></span>
    }
  </span>
}

pub view CompassError(degrees: Int) {
  <span
    class="compass-error"
    data-tip="How far its compass is from the truth"
    class.danger={degrees.abs() > misleading_error}
  >
    <svg viewBox="-10 -10 20 20" aria-hidden="true">
      <circle r="9"/>
      <path d="M0 -8L3 3H-3Z" transform="rotate({degrees})"/>
    </svg>
    if degrees == 0 { "spot on" } else { "{degrees.abs()}° off" }
  </span>
}

pub view Medallion(medal: Medal) {
  <span class="medal medal-{medal.name}" role="img" aria-label={medal.label}>{medal.points}</span>
}

// Five pips, filled up to `least`. Those from there up to `most` are only possible.
pub view Pips(cue: Cue, least: Keenness, most: Keenness) {
  amount = if least == most { "{least}" } else { "{least} to {most}" }

  <span
    class="pips cue-{cue.name}"
    role="img"
    aria-label="{cue.label} keenness {amount}"
    data-tip="{cue.label} keenness {amount}"
  >
    for pip in 1..=5 {
      <i class.sure={pip <= least} class.possible={least < pip <= most}></i>
    }
  </span>
}

pub view KeennessPips(keenness: ByCue<Keenness>) {
  <span class="keenness">
    for cue in Cue.all {
      <Pips cue={cue} least={keenness.of(cue)} most={keenness.of(cue)}/>
    }
  </span>
}
