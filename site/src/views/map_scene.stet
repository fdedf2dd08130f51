// What the map is showing: a flight, a plan or the winter. Each has one function here, which lists
// all that it draws.
import ../paint/birds { flight_figures, stray_figures }
import ../paint/layers { Air, Overlay }
import ../paint/traces { Traces }
import ../rules/races { Race, race_of }
import ../rules/senses { Conditions }
import ../rules/sky { Sky }
import ../state/planner
import ../state/playback
import ../state/session
import ./viewport

// `race` is named at its start, and `flock` is how many birds wheel round the loft.
pub data Scene {
  air: Air? = none,
  overlay: Overlay = Overlay {},
  race: Race? = none,
  flock: Size? = none,
  can_move_pin: Bool = false,
}

pub live scene = if playback.is_showing {
  flight_scene()
} else if session.game.stage == :planning {
  plan_scene()
} else {
  winter_scene()
}

// A flight's scene is made at every frame. These are made once, and it shares them without a copy.
live shared_flight = playback.flight.map(it => Frozen.of(it))
live shared_followed = playback.followed.map(it => Frozen.of(it))
live flight_conditions = playback.launch?.conditions()

// Today's flight, or one from the log. Only an edited save can lack the flight, or its birds.
fn flight_scene() -> Scene {
  (some(flight), some(conditions)) = (@shared_flight, @flight_conditions) else return Scene {}
  date = flight.launch.date
  race = if date.is_race_day() { some(race_of(date.season)) } else { none }
  followed = @shared_followed else return Scene { race }

  Scene {
    // The clouds are slow, so they move once a minute and not every frame.
    air: Air { conditions, minute: F64(playback.minute), birds: [followed.bird] },
    overlay: Overlay {
      traces: Traces { time: playback.time, scope: viewport.scope, flight, followed },
      figures: flight_figures(viewport.screen, flight, followed, playback.time),
    },
    race,
  }
}

// A toss or a race, before its release.
fn plan_scene() -> Scene {
  Scene {
    air: Air {
      conditions: planner.launch.conditions(),
      birds: planner.launch.birds,
      reach: if planner.is_choosing_place { some(session.game.reach()) } else { none },
    },
    overlay: Overlay {
      race_flag: planner.race,
      pin: planner.launch.origin,
      figures: stray_figures(viewport.screen, session.game.birds),
    },
    race: planner.race,
    flock: birds_at_home(),
    can_move_pin: planner.is_choosing_place,
  }
}

// The finale looks the same.
fn winter_scene() -> Scene {
  Scene {
    air: Air {
      has_snow: true,
      conditions: Conditions {
        sky: Sky { weather: :clear },
        declination: session.game.declination(),
      },
      birds: session.game.birds,
    },
    overlay: Overlay { race_flag: planner.race },
    race: planner.race,
    flock: birds_at_home(),
  }
}

fn birds_at_home() -> Size { session.game.birds.count(bird => bird.whereabouts == :home) }
