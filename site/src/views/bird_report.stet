// What the cues are telling one bird, and once its day is over, what it made of them.
import ../rules/calendar { Date }
import ../rules/geometry { whole }
import ../rules/journey { Journey, Step }
import ../rules/logbook { trust_after }
import ../rules/trust { Cue, Degrees, Trust, misleading_error }
import ../state/playback
import ../state/session
import ./cue_chart { CueChart }

table silence_words(cue: Cue) -> Str {
  :sun       => "hidden by cloud"
  :landmarks => "none that it knows in sight"
  :compass   => "drowned by ironstone"
}

fn advice_words(step: Step, cue: Cue) -> Text {
  error = whole(step.error(cue) else return silence_words(cue))
  direction = if error == 0 {
    "straight home"
  } else {
    "{error.abs()}° {if error < 0 { "left" } else { "right" }}"
  }

  if cue == :landmarks and step.reading.landmark is some(landmark) {
    return "{direction}, by {landmark.label}"
  }

  direction
}

fn verdict_words(mean_error: Degrees?) -> Text {
  error = mean_error else return "silent all the way"
  "{error}° off on average{if error > misleading_error { ", misleading" } else { "" }}"
}

fn ending_words(journey: Journey, date: Date) -> Text {
  learned = journey.new_landmarks().map(landmark => landmark.label)
  match journey.outcome {
    :home if learned.is_empty() => "It passed no new landmarks."
    :home => "It now knows {learned.join(", ")}."
    _ if date.is_race_day() => "It’s sent home for the winter."
    :flying(_) => "It will fly on at the next release, unless winter comes first."
    :boarding(host) =>
      "It will set off from {host.label} at the next release, unless winter comes first."
  }
}

// A bird may come down while others are still in the air. The game doesn't have its new trust until
// the whole flight has landed, so that's worked out. Afterward the game's own record is used, since
// a flight in an older save may have landed under an earlier rule.
fn learned_trust(journey: Journey) -> Trust {
  if not playback.has_shown_end { return journey.bird_after().trust }
  position = playback.reviewed else Size(session.summaries.size - 1)
  trust_after(session.game, position, journey.bird, journey.errors())
}

pub view BirdReport(journey: Journey, date: Date, minute: Size) {
  live errors = journey.errors()
  live learned = learned_trust(journey)

  step = journey.steps.get(minute)

  <section class="report" aria-label="The bird that you're following">
    <h3>
      "What {journey.bird.name}’s cues {if step is none { "said" } else { "say" }}"
      <span>"Trust"</span>
    </h3>
    <ul>
      for cue in Cue.all {
        trust = journey.bird.trust.of(cue)
        <li class="cue-{cue.name}">
          <strong>{cue.label}</strong>
          if step is some(now) {
            <span class="says">{advice_words(now, cue)}</span>
            <span class="trust">"{trust}%"</span>
          } else {
            after = @learned.of(cue)
            <span class="says">{verdict_words(@errors.of(cue))}</span>
            <span class="trust" class.success={after > trust} class.danger={after < trust}>
              "{trust} → {after}%"
            </span>
          }
        </li>
      }
    </ul>
    <CueChart journey={journey} minute={minute} has_shown_end={playback.has_shown_end}/>
    if step is none { <p>{ending_words(journey, date)}</p> }
  </section>
}
