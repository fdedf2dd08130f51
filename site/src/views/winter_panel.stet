// The panel where birds are paired, and old ones retired to make room for their chicks.
import icons { Icon }
import widgets/dialog
import ../rules/bird { Bird, Sex }
import ../rules/breeding { keenness_range, upbringing }
import ../rules/calendar { Season }
import ../rules/form { Mark, marks_of }
import ../rules/game { perches }
import ../rules/trust { Cue }
import ../state/planner
import ../state/session
import ./bird_parts { CompassError, KeennessPips, Pips, Portrait, TrustBar }
import ./form_card { open_card }
import ./presses
import ./race_parts { RaceNotice }
import ./season_marks { MarkKey, SeasonMarks }

// The pair outlasts the panel, so that the player can look back at the race while choosing.
var hen_id = 0
var cock_id = 0

action ask_to_retire(id: Int, name: Text) {
  skip if running

  detail = "That frees a perch for a chick. {name} won’t fly or breed again, but stays in the book."
  if await dialog.confirm(
    "Retire {name}?",
    detail: detail,
    accept: "Retire",
    is_destructive: true,
  ) {
    session.retire(id)
  }
}

// A chick has had no season yet.
fn last_season(bird: Bird) -> List<Mark> {
  season = Season.of(session.game.date.season - 1) else return []
  if session.game.is_chick(bird) { [] } else { marks_of(session.summaries, season, bird.id) }
}

pub view WinterPanel() {
  <div class="panel-body">
    <h2>"The winter before season {session.game.date.season}"</h2>
    <RaceNotice race={planner.race}/>
    <div class="pairing" tabindex="-1">
      <Candidates title="Hens" sex={:hen} chosen_id={edit @hen_id}/>
      <Candidates title="Cocks" sex={:cock} chosen_id={edit @cock_id}/>
    </div>
    <Nest hen={session.game.bird(@hen_id)} cock={session.game.bird(@cock_id)}/>
    <MarkKey has_lost_flights={session.game.birds.any(bird => last_season(bird).has(:not_kept))}/>
  </div>
}

view Candidates(title: Str, sex: Sex, edit chosen_id: Int) {
  <fieldset>
    <legend>{title}</legend>
    for bird in session.game.birds {
      if bird.sex != sex { continue }
      is_chick = session.game.is_chick(bird)
      <div class="candidate" class.chick={is_chick}>
        <label>
          <input
            type="radio"
            name="parent-{sex.name}"
            aria-label="Pair {bird.name}"
            disabled={is_chick}
            checked={@chosen_id == bird.id}
            on.change={@chosen_id = bird.id}
          />
          <Portrait plumage={bird.plumage}/>
          <strong>{bird.name}</strong>
          if is_chick {
            <small>"New chick"</small>
          } else {
            <CompassError degrees={bird.compass_error(session.game.declination())}/>
          }
          <KeennessPips keenness={bird.keenness}/>
          <TrustBar trust={bird.trust}/>
          <SeasonMarks marks={last_season(bird)}/>
        </label>
        <button
          class="link open-card"
          aria-label="Open {bird.name}’s card"
          aria-haspopup="dialog"
          on.click={open_card(bird.id)}
        >
          "Card"
        </button>
        if session.game.can_retire(bird) {
          <button
            class="ghost icon retire"
            aria-label="Retire {bird.name}"
            data-tip="Retire {bird.name}"
            on.click={ask_to_retire(bird.id, bird.name)}
          >
            <Icon name={icons.x}/>
          </button>
        }
      </div>
    }
  </fieldset>
}

view Nest(hen: read Bird?, cock: read Bird?) {
  game = session.game
  free_perches = perches - game.birds.size

  <section class="nest" aria-label="The nest">
    <p role="status">
      <strong>
        "{game.eggs_left().with_noun("egg", "eggs")} left, {free_perches.with_noun("perch", "perches")} free."
      </strong>
      if game.eggs_left() == 0 {
        " That’s all for this winter."
      } else if free_perches == 0 {
        " Retire a bird with its × to make room."
      } else if hen is none or cock is none {
        " Pick a hen and a cock. The pips show how keen each sense is."
      }
    </p>
    if game.eggs_left() > 0 and hen is some(mother) and cock is some(father) {
      <Prospects hen={mother} cock={father}/>
      <button
        class="primary"
        disabled={not game.can_hatch()}
        on.click={if presses.accept(event) { session.breed(mother.id, father.id) }}
      >
        <Icon name={icons.egg}/>
        "Hatch a chick"
      </button>
    }
  </section>
}

// What a chick of this pair could be like.
view Prospects(hen: Bird, cock: Bird) {
  trust = upbringing(hen.trust, cock.trust)

  <ul class="prospects" aria-label="A chick of {hen.name} and {cock.name}">
    for cue in Cue.all {
      (least, most) = keenness_range(hen.keenness.of(cue), cock.keenness.of(cue))
      <li>
        <span>{cue.label}</span>
        <Pips cue={cue} least={least} most={most}/>
        <span class="trust">"{trust.of(cue)}% trust"</span>
      </li>
    }
  </ul>
}
