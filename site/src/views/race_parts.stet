// The pieces that show the club's races, wherever they appear.
import icons { Icon }
import ../rules/races { Race }
import ../state/session
import ./bird_parts { Medallion }
import ./words { place_words }

pub view RaceNotice(race: Race) {
  <p class="race-notice">
    <Icon name={icons.flag}/>
    <span>
      <strong>"Race from {race.label}"</strong>
      " {place_words(race.place())}, {race.weather.label.lower_ascii()}. "
      "Gold within {race.gold_minutes()} min, silver within {race.silver_minutes()}."
    </span>
  </p>
}

pub view RaceRecord() {
  <ol class="record" aria-label="Races">
    for i, race in Race.all key i {
      <li>
        <strong>{race.label}</strong>
        if session.game.results.get(i) is some(outcome) {
          <span class="medals">
            for k, medal in outcome.medals.sorted_by(medal => Int(medal)) key k {
              <Medallion medal={medal}/>
            }
          </span>
          <small>"{outcome.medals.size} of {outcome.entered} home"</small>
          <span class="score">{outcome.points().with_noun("point", "points")}</span>
        } else {
          <small>"{race.kilometers()} km, {race.weather.label.lower_ascii()}"</small>
        }
      </li>
    }
  </ol>
}
