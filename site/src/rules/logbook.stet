// How each logged flight turned out. That's worked out by flying it again, and isn't saved.
import ./bird { Bird, Whereabouts }
import ./flight { Launch }
import ./races { Medal }
import ./trust { Errors }

// One bird's day. `bird` is as it was that morning.
pub data Outing { bird: Bird, outcome: Whereabouts, minutes: Size, medal: Medal?, errors: Errors }

pub data Summary { launch: Launch, outings: List<Outing> }

pub fn sum_up(launch: Launch) -> Summary {
  claim identical(result.launch, launch)

  // It has each bird that flew, with just what the replay shows of it.
  spec flown = launch.fly()
  claim result.outings.size == launch.birds.size
  claim every i, outing in result.outings {
    journey = flown.journeys[i]
    identical(outing.bird, launch.birds[i])
      and identical(outing.outcome, journey.outcome)
      and outing.minutes == journey.steps.size
      and outing.medal == flown.medal_for(journey)
      and outing.errors == journey.errors()
  }

  flight = launch.fly()
  outings = flight.journeys.map(journey => Outing {
    bird: journey.bird,
    outcome: journey.outcome,
    minutes: journey.minutes(),
    medal: flight.medal_for(journey),
    errors: journey.errors(),
  })

  Summary { launch, outings }
}

// How many birds ended a flight in each way.
pub data Tally { home: Size, flying: Size, boarding: Size }

pub fn Summary.tally(self) -> Tally {
  claim result.home + result.flying + result.boarding == @outings.size

  Tally {
    home: @outings.count(it => it.outcome is :home),
    flying: @outings.count(it => it.outcome is :flying(_)),
    boarding: @outings.count(it => it.outcome is :boarding(_)),
  }
}
