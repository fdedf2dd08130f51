import widgets/dialog
import ../rules/calendar { season_count, tosses_per_season }
import ../rules/game { petrol_per_season }
import ../rules/geometry { whole }
import ../rules/journey { dusk, passing_range }
import ../rules/senses { sight_range }

pub view Help(on.close) {
  <dialog.Dialog class="help" aria-label="How to play" on.close={on.close()}>
    <h2 tabindex="-1" autofocus>"How to play"</h2>
    <p>
      "You have {season_count} seasons. Each has {tosses_per_season} training flights, called "
      "tosses, and then a race. "
      "The van has {petrol_per_season} km of petrol to share among the tosses. "
      "Every bird that gets home from a race by dusk wins a medal: 3 points for gold, 2 for "
      "silver and 1 for bronze."
    </p>
    <h3>"A pigeon steers by three cues"</h3>
    <ul>
      <li class="cue-sun">
        <strong>"The sun"</strong> " is rough but honest. Any cloud overhead hides it."
      </li>
      <li class="cue-landmarks">
        <strong>"Landmarks"</strong>
        " work in any weather, from {whole(sight_range)} km away. A bird knows only those that "
        "it has passed within {whole(passing_range)} km of, on a flight that ended at home."
      </li>
      <li class="cue-compass">
        <strong>"The compass"</strong>
        " is the sharpest, and works everywhere but Ironstone Moor. It’s set for life on the day"
        " that a bird hatches, so it goes wrong as the pole moves."
      </li>
    </ul>
    <h3>"It learns which to trust"</h3>
    <p>
      "A bird blends the cues that it has, by how much it trusts each. After a flight, trust "
      "flows to the cues that pointed nearest to home, and away from any that misled it. "
      "A silent cue gains only if none helped. If all three misled it, its trust stays as it was. "
      "A trace has the color of the cue that the bird was leaning on most, and its barbs show "
      "what each cue was saying. Click any trace to follow that bird. "
      "If it leaves the county, the map draws back to keep it in view."
    </p>
    <h3>"No bird is lost for good"</h3>
    <p>
      "At dusk, {dusk} minutes after the release, a bird that’s still in the air looks for a roof. "
      "In any weather, it’s home if your loft is within {whole(sight_range)} km, or else boarding "
      "if a neighbor’s is. Otherwise it’s still flying. "
      "One that’s still flying or boarding carries on at your next release, under that day’s sky, "
      "but can’t be entered for a race. In winter, everyone is sent home."
    </p>
    <h3>"Chicks start fresh"</h3>
    <p>
      "A chick takes the keenness of each sense from one parent, and sometimes outdoes it. It "
      "starts with trust halfway between its parents’, a true compass and no landmarks."
    </p>
    <h3>"Look back before you choose"</h3>
    <p>
      "The flight log, at the foot of the page, can replay any flight as it was flown. Each bird in "
      "the loft book has a form card, with its flights and how its trust has moved. A retired "
      "bird keeps its card and its points."
    </p>
    <footer><button class="primary" on.click={on.close()}>"Back to the loft"</button></footer>
  </dialog.Dialog>
}
