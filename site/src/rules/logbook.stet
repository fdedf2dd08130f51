// How each logged flight turned out. That's worked out by flying it again, and isn't saved.
import ./bird { Bird, Whereabouts }
import ./flight { Launch }
import ./game { Game }
import ./races { Medal }
import ./trust { Errors, Trust, learn }

// One bird's day. `bird` is as it was that morning.
pub data Outing { bird: Bird, outcome: Whereabouts, minutes: Size, medal: Medal?, errors: Errors }

pub fn Outing.is_stray(self) -> Bool { @bird.whereabouts != :home }

pub data Summary { launch: Launch, outings: List<Outing> }

pub fn Summary.outing_of(self, id: Int) -> read Outing? {
  @outings.first_where(it => it.bird.id == id)
}

pub fn sum_up(launch: Launch) -> Summary {
  claim identical(result.launch, launch)

  // It has each bird that flew, with just what the replay shows of it.
  spec flown = launch.fly()
  claim result.outings.size == launch.birds.size
  claim every i, outing in result.outings {
    journey = flown.journeys[i]
    identical(outing.bird, launch.birds[i])
      and identical(outing.outcome, journey.outcome)
      and outing.minutes == journey.steps.size
      and outing.medal == flown.medal_for(journey)
      and outing.errors == journey.errors()
  }

  flight = launch.fly()
  outings = flight.journeys.map(journey => Outing {
    bird: journey.bird,
    outcome: journey.outcome,
    minutes: journey.minutes(),
    medal: flight.medal_for(journey),
    errors: journey.errors(),
  })

  Summary { launch, outings }
}

// A bird's trust after the flight at a position in the log. Only flights change it, so it's what
// the bird is next seen with. That's right even for a flight that landed under an earlier rule. A
// bird that's never seen again was retired before the game kept those.
pub fn trust_after(game: Game, position: Size, bird: Bird, errors: Errors) -> Trust {
  game.next_seen(position, bird.id)?.trust else learn(bird.trust, errors)
}

// How many birds ended a flight in each way.
pub data Tally { home: Size, flying: Size, boarding: Size }

pub fn Summary.tally(self) -> Tally {
  claim result.home + result.flying + result.boarding == @outings.size

  Tally {
    home: @outings.count(it => it.outcome is :home),
    flying: @outings.count(it => it.outcome is :flying(_)),
    boarding: @outings.count(it => it.outcome is :boarding(_)),
  }
}
