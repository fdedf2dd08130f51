// What the cues are telling one bird, and once its day is over, what it made of them.
import ../rules/calendar { Date }
import ../rules/geometry { whole }
import ../rules/journey { Journey, Step }
import ../rules/trust { Cue, Degrees, Trust, misleading_error }
import ../state/playback
import ../state/session
import ./cue_chart { CueChart }

table silence_words(cue: Cue) -> Str {
  :sun       => "hidden by cloud"
  :landmarks => "none that it knows in sight"
  :compass   => "drowned by ironstone"
}

fn advice_words(step: Step, cue: Cue) -> Text {
  error = whole(step.error(cue) else return silence_words(cue))
  direction = if error == 0 {
    "straight home"
  } else {
    "{error.abs()}° {if error < 0 { "left" } else { "right" }}"
  }

  if cue == :landmarks and step.reading.landmark is some(landmark) {
    return "{direction}, by {landmark.label}"
  }

  direction
}

fn verdict_words(mean_error: Degrees?) -> Text {
  error = mean_error else return "silent all the way"
  "{error}° off on average{if error > misleading_error { ", misleading" } else { "" }}"
}

fn ending_words(journey: Journey, date: Date) -> Text {
  learned = journey.new_landmarks().map(landmark => landmark.label)
  match journey.outcome {
    :home if learned.is_empty() => "It passed no new landmarks."
    :home => "It now knows {learned.join(", ")}."
    _ if date.is_race_day() => "It’s sent home for the winter."
    :flying(_) => "It will fly on at the next release, unless winter comes first."
    :boarding(host) =>
      "It will set off from {host.label} at the next release, unless winter comes first."
  }
}

// Once a flight has landed, the loft has what the bird learned. A game that was saved under an
// earlier rule may not have learned what it would today.
fn learned_trust(journey: Journey) -> Trust {
  if playback.has_shown_end and session.game.bird(journey.bird.id) is some(bird) {
    return bird.trust
  }

  journey.bird_after().trust
}

pub view BirdReport(journey: Journey, date: Date, minute: Size) {
  live errors = journey.errors()
  live trust_after = learned_trust(journey)

  step = journey.steps.get(minute)

  <section class="report" aria-label="The bird that you're following">
    <h3>
      "What {journey.bird.name}’s cues {if step is none { "said" } else { "say" }}"
      <span>"Trust"</span>
    </h3>
    <ul>
      for cue in Cue.all {
        trust = journey.bird.trust.of(cue)
        <li class="cue-{cue.name}">
          <strong>{cue.label}</strong>
          if step is some(now) {
            <span class="says">{advice_words(now, cue)}</span>
            <span class="trust">"{trust}%"</span>
          } else {
            after = @trust_after.of(cue)
            <span class="says">{verdict_words(@errors.of(cue))}</span>
            <span class="trust" class.success={after > trust} class.danger={after < trust}>
              "{trust} → {after}%"
            </span>
          }
        </li>
      }
    </ul>
    <CueChart journey={journey} minute={minute} has_shown_end={playback.has_shown_end}/>
    if step is none { <p>{ending_words(journey, date)}</p> }
  </section>
}
