// The one button that moves the game on. It stays in place from stage to stage, and keeps the
// focus.
import ../rules/calendar { season_count, tosses_per_season }
import ../state/planner
import ../state/playback
import ../state/session
import ./masthead
import ./presses

live label: Text = match session.game.stage {
  _ if playback.is_reviewing => "Back to today"
  :planning => release_label()
  :flying => "Skip to the end"
  :landed => onward_label()
  :winter => "Begin season {session.game.date.season}"
  :finished => "Start a new loft"
}

live is_basket_empty = session.game.stage == :planning and planner.launch.birds.is_empty()

fn release_label() -> Text {
  launch = planner.launch
  if launch.birds.is_empty() { return "Put a bird in the basket" }
  if launch.entered() == 0 { return "Wait for the strays" }
  verb = if launch.date.is_race_day() { "Race" } else { "Release" }
  "{verb} {launch.entered().with_noun("bird", "birds")}"
}

fn onward_label() -> Text {
  date = session.game.date
  if date.day < tosses_per_season { return "Plan the next toss" }
  if not date.is_race_day() { return "On to race day" }
  if date.season < season_count { "On to the winter" } else { "See how you did" }
}

// On a phone the map is above the panel, and may have been scrolled out of sight.
fn release() {
  session.release(planner.plan)
  Window.scroll_into_view("map")
}

fn take_step() {
  match session.game.stage {
    _ if playback.is_reviewing => playback.review(none)
    :planning => release()
    :flying => playback.skip_to_end()
    :landed => session.move_on()
    :winter => session.open_season()
    :finished => masthead.ask_to_start_over()
  }
}

pub view NextStep() {
  // A double press or a held key would take the following step too, and that can't be undone.
  <button
    id="next-step"
    class.primary={session.game.stage != :flying and not session.game.can_hatch()}
    disabled={@is_basket_empty and not playback.is_reviewing}
    on.click={if presses.accept(event) { take_step() }}
    on.keydown={if event.repeat and event.key == "Enter" { event.prevent_default() }}
  >
    {@label}
  </button>
}
