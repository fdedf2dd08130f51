// The bar at the top, with the game's progress and its two commands.
import icons { Icon }
import widgets/dialog
import ../rules/calendar { season_count, tosses_per_season }
import ../state/planner
import ../state/session
import ./help { Help }
import ./words { angle_words, pole_words }

// A game that's lost to a slip of the finger can't be got back.
pub action ask_to_start_over() {
  skip if running

  detail = "Your birds and your results will be gone for good."
  if await dialog.confirm(
    "Start a new loft?",
    detail: detail,
    accept: "Start over",
    is_destructive: true,
  ) {
    session.start_over()
    planner.start_afresh()
  }
}

pub view Masthead() {
  var is_helping = false

  game = session.game

  <header class="masthead">
    <h1>"The Loft " <em>"and the"</em> " Pole"</h1>
    <dl>
      <div>
        <dt>"Season"</dt>
        <dd id="season">"{game.date.season} of {season_count}" <DayMarks/></dd>
      </div>
      <div><dt>"Magnetic pole"</dt><Pole declination={game.declination()}/></div>
      <div><dt>"Points"</dt><dd id="points">{game.points()}</dd></div>
    </dl>
    <div class="commands">
      <button aria-label="How to play" on.click={@is_helping = true}>
        <Icon name={icons.book_open}/><span class="wide-only">"How to play"</span>
      </button>
      <button aria-label="New loft" on.click={ask_to_start_over()}>
        <Icon name={icons.rotate_ccw}/><span class="wide-only">"New loft"</span>
      </button>
    </div>
  </header>
  if @is_helping { <Help on.close={@is_helping = false}/> }
}

// Past half a turn, north is nearer the other way round, which is how a bird's error is given.
view Pole(declination: Int) {
  <dd id="pole">
    {pole_words(declination)}
    if declination.abs() > 180 {
      <small>" now lies {angle_words((declination + 180).floor_mod(360) - 180)}"</small>
    }
  </dd>
}

// A mark for each of the season's flights. The panel's heading says the same in words.
view DayMarks() {
  today = if session.game.stage == :winter { 0 } else { session.game.date.day }

  <span class="days" aria-hidden="true">
    for day in 1..=tosses_per_season + 1 {
      <i class.past={day < today} class.today={day == today}></i>
    }
  </span>
}
