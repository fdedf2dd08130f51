// Showing today's flight, or one from the log. It's worked out in full, and this is how far the
// player has watched.
import ../rules/flight { Flight }
import ../rules/journey { Journey, dusk }
import ./session

const minutes_per_second = 11.0

// A past flight can be opened at any time that none is in the air. It's known by its position in
// the log.
var chosen: Size? = none
pub live can_review = session.game.stage != :flying

pub live reviewed: Size? = if @can_review
    and @chosen is some(position)
    and position < session.summaries.size {
  position
} else {
  none
}

pub live launch = if @reviewed is some(position) {
  some(session.summaries[position].launch)
} else {
  session.game.last_launch
}

pub live flight: Flight? = @launch.map(it => it.fly())
pub live last_minute: Size = @flight?.minutes() else 0

// Until a flight's end has been shown, nothing may be scaled to its length.
pub live has_shown_end = session.game.stage != :flying
pub live span: Size = if @has_shown_end { @last_minute } else { dusk }

// The time since the release, in minutes and their fractions.
pub var time = 0.0
pub var is_playing = false
var followed_id = 0

pub live minute: Size = Size(@time.floor().to_int_clamped(0, @last_minute))

pub live is_reviewing = @reviewed is not none
pub live has_flown_today = session.game.stage is :flying | :landed
pub live is_showing = @has_flown_today or @is_reviewing

// The bird whose cues are drawn.
pub live followed: Journey? = match @flight {
  some(shown) => shown.journey_of(@followed_id).map(it => it) else shown.journeys.first()
  none => none
}

// Shows a logged flight whole, or today if there's no position.
pub fn review(position: Size?) {
  if not @can_review { return }
  @chosen = position
  skip_to_end()
}

pub fn follow(id: Int) { @followed_id = id }

pub fn seek(to: F64) {
  @is_playing = false
  advance_to(to)
}

pub fn skip_to_end() { seek(F64(@last_minute)) }

pub fn play_or_pause() {
  if @minute == @last_minute { @time = 0.0 }
  @is_playing = not @is_playing
}

// A flight takes effect when its end is first seen, so that nothing gives the result away.
fn advance_to(to: F64) {
  @time = min(to, F64(@last_minute))
  if @minute < @last_minute { return }
  @is_playing = false
  if session.game.stage == :flying { session.land() }
}

// A flight that's in the air plays from its start, even after a reload. Any other is shown whole.
task follow_the_game {
  restart on session.game.last_launch, session.game.stage

  @chosen = none
  if session.game.stage == :flying
      and not Window.matches_media("(prefers-reduced-motion: reduce)") {
    @time = 0.0
    @is_playing = true
  } else {
    skip_to_end()
  }
}

task play {
  run while @is_playing

  var last_frame = await Window.next_frame()
  loop {
    now = await Window.next_frame()

    // A hidden tab gets no frames, and its birds should wait until it's back.
    advance_to(@time + min(now - last_frame, 500.0) / 1000.0 * minutes_per_second)
    last_frame = now
  }
}
