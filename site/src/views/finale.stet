// How the six seasons went.
import ../state/session
import ./bird_parts { Portrait }
import ./race_parts { RaceRecord }

// A loft that's left to itself gets about 40 points, and one that's well trained and bred
// about 100.
table title_for(points: Size) -> (Str, Str) {
  0..=49   => ("Keeper of Strays", "The pole had the better of you. Next time, teach them the roads and breed every winter.")
  50..=74  => ("Weekend Fancier", "A fair loft, though the grey days found it out. Breed from the birds with an eye for landmarks.")
  75..=104 => ("Club Champion", "North went wandering, and your birds mostly didn’t.")
  else     => ("Master of the Wandering Pole", "They’ll be telling stories about this loft long after the needle settles.")
}

pub view Finale() {
  game = session.game
  (title, remark) = title_for(Size(game.points()))

  <div class="panel-body">
    <hgroup>
      <p>"{game.points().with_noun("point", "points")} in six seasons"</p>
      <h2>{title}</h2>
    </hgroup>
    <p class="remark">"“{remark}”"</p>
    if game.pride() is some(best) {
      <p class="best">
        <Portrait plumage={best.plumage}/>
        <span>
          <strong>{best.name}</strong>
          " is the pride of the loft, with {best.points.with_noun("point", "points")}."
        </span>
      </p>
    }
    <RaceRecord/>
  </div>
}
