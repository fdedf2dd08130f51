// What the game's claims promise about its birds. These definitions are kept apart from the moves,
// which never call them, so that one slip can't change both.
import ./bird { Bird, Sex }
import ./breeding { takes_after }
import ./county { Landmark }
import ./flight { Flight }
import ./game { Game, RaceResult }
import ./trust { Trust }

pub spec fn is_in_ring_order(birds: [Bird]) -> Bool {
  every later in 0..birds.size {
    every earlier in 0..later { birds[earlier].id < birds[later].id }
  }
}

pub spec fn is_among(bird: Bird, birds: [Bird]) -> Bool {
  any other in birds { is_same_bird(other, bird) }
}

// This leaves out where they are, since a saved game is tested with `==`, which can't vouch for
// floats.
spec fn is_same_bird(one: Bird, other: Bird) -> Bool {
  Bird { ..one, whereabouts: :home } == Bird { ..other, whereabouts: :home }
}

// A bird that flew is as its journey left it, with its new trust, landmarks and whereabouts, and
// has its medal's points. Any other stayed at home, and hasn't changed.
pub spec fn has_landed(was: Bird, now: Bird, flight: Flight) -> Bool {
  stayed_at_home = was.whereabouts is :home and identical(now, was)
  (stayed_at_home or (any journey in flight.journeys { journey.bird.id == was.id }))
    and (every journey in flight.journeys {
      if journey.bird.id == was.id {
        is_same_bird(journey.bird, was)
          and identical(now, Bird { ..journey.bird_after(), points: now.points })
          and now.points == was.points + (flight.medal_for(journey)?.points else 0)
      }
    })
}

pub spec fn is_where_it_ended_up(bird: Bird, flight: Flight) -> Bool {
  every journey in flight.journeys {
    if journey.bird.id == bird.id { identical(bird.whereabouts, journey.outcome) }
  }
}

// So once a flight has landed, the loft has each of its birds where the last roll call put it.
pub proof fn loft_agrees_with_roll_call(bird: Bird, flight: Flight) {
  require is_where_it_ended_up(bird, flight)

  spec roll = flight.roll_call(flight.minutes())
  claim every entry in roll.home + roll.flying + roll.boarding {
    if entry.id == bird.id { identical(entry.whereabouts, bird.whereabouts) }
  }
}

// Each landmark that a bird knows after a move is one that it knew in the game before, or else one
// that it passed on the flight that was then in the air.
pub spec fn knows_only_what_it_flew_past(bird: Bird, before: Game) -> Bool {
  every landmark in bird.known {
    (any was in before.birds { was.id == bird.id and was.known.has(landmark) })
      or (before.stage == :flying
        and before.last_launch is some(launch)
        and came_home_past(landmark, bird.id, launch.fly()))
  }
}

spec fn came_home_past(landmark: Landmark, id: Int, flight: Flight) -> Bool {
  any journey in flight.journeys {
    journey.bird.id == id
      and journey.outcome == :home
      and (any step in journey.steps { step.place.distance_to(landmark.place()) <= 8.0 })
  }
}

// It has all that it was born with, and all the landmarks that it knew.
pub spec fn has_only_grown(was: Bird, now: Bird) -> Bool {
  (every landmark in was.known { now.known.has(landmark) })
    and now.imprint == was.imprint
    and now.keenness == was.keenness
    and now.first_season == was.first_season
}

// In winter, the loft has a bird with this ring and of this sex that isn't one of the new chicks.
pub spec fn has_grown(game: Game, id: Int, sex: Sex) -> Bool {
  any bird in game.birds {
    bird.id == id and bird.sex == sex and bird.first_season != game.date.season
  }
}

// The loft has one more bird, which is a chick of this pair.
pub spec fn has_hatched(before: Game, after: Game, hen_id: Int, cock_id: Int) -> Bool {
  chick = after.birds.last() else return false
  after.birds.size == before.birds.size + 1
    and chick.known.is_empty()
    and chick.compass_error(after.declination()) == 0
    and chick.first_season == after.date.season
    and (every hen in before.birds {
      every cock in before.birds {
        if hen.id == hen_id and cock.id == cock_id { takes_after(chick, hen, cock) }
      }
    })
}

pub spec fn is_result_of(race: RaceResult, flight: Flight) -> Bool {
  race.entered == flight.launch.birds.count(bird => bird.whereabouts == :home)
    and race.medals == flight.journeys.filter_map(journey => flight.medal_for(journey))
}

// A bird's trust at its first release after the one at a position, or else its trust now.
pub spec fn next_trust(game: Game, position: Int, id: Int) -> Trust? {
  (later_fliers(game, position) + game.birds + game.retired).first_where(
    bird => bird.id == id
  )?.trust
}

pub spec fn later_fliers(game: Game, position: Int) -> [Bird] {
  earlier = game.earlier_launches
  if not (0 <= position < earlier.size) { return [] }
  fliers = earlier[position + 1..].flat_map(launch => launch.birds)
  if game.last_launch is some(last) { fliers + last.birds } else { fliers }
}

pub spec fn keeps_past_trust(before: Game, after: Game) -> Bool {
  every position: Size {
    is_logged = position < before.earlier_launches.size
      or (position == before.earlier_launches.size
        and before.stage != :flying
        and before.last_launch is not none)
    every id: Int {
      if is_logged and next_trust(before, position, id) is some(trust) {
        next_trust(after, position, id) == trust
      }
    }
  }
}
