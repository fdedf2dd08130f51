// What the game's claims promise about its birds. These definitions are kept apart from the moves,
// which never call them, so that one slip can't change both.
import ./bird { Bird }
import ./flight { Flight }

pub spec fn is_in_ring_order(birds: [Bird]) -> Bool {
  every later in 0..birds.size {
    every earlier in 0..later { birds[earlier].id < birds[later].id }
  }
}

pub spec fn is_among(bird: Bird, birds: [Bird]) -> Bool {
  any other in birds { is_same_bird(other, bird) }
}

// This leaves out where they are, since a saved game is tested with `==`, which can't vouch for
// floats.
spec fn is_same_bird(one: Bird, other: Bird) -> Bool {
  Bird { ..one, whereabouts: :home } == Bird { ..other, whereabouts: :home }
}

// A bird that flew is as its journey left it, with its new trust, landmarks and whereabouts, and
// has its medal's points. Any other stayed at home, and hasn't changed.
pub spec fn has_landed(was: Bird, now: Bird, flight: Flight) -> Bool {
  stayed_at_home = was.whereabouts is :home and identical(now, was)
  (stayed_at_home or (any journey in flight.journeys { journey.bird.id == was.id }))
    and (every journey in flight.journeys {
      if journey.bird.id == was.id {
        is_same_bird(journey.bird, was)
          and identical(now, Bird { ..journey.bird_after(), points: now.points })
          and now.points == was.points + (flight.medal_for(journey)?.points else 0)
      }
    })
}

pub spec fn is_where_it_ended_up(bird: Bird, flight: Flight) -> Bool {
  every journey in flight.journeys {
    if journey.bird.id == bird.id { identical(bird.whereabouts, journey.outcome) }
  }
}

// So once a flight has landed, the loft has each of its birds where the last roll call put it.
pub proof fn loft_agrees_with_roll_call(bird: Bird, flight: Flight) {
  require is_where_it_ended_up(bird, flight)

  spec roll = flight.roll_call(flight.minutes())
  claim every entry in roll.home + roll.flying + roll.boarding {
    if entry.id == bird.id { identical(entry.whereabouts, bird.whereabouts) }
  }
}
