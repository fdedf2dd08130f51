import ../helpers/birds { launch_of, plain_bird, scripted }
import ./county { Host }

test "a stray starts from where it spent the night, and the rest from the release point" {
  stray = Bird { ..plain_bird(2), whereabouts: :flying(Point(10.0, 20.0)) }
  boarder = Bird { ..plain_bird(3), whereabouts: :boarding(:pell) }
  starts = launch_of([plain_bird(1), stray, boarder]).fly().journeys.map(it => it.steps[0].place)
  expect starts == [Point(60.0, 105.0), Point(10.0, 20.0), Host.pell.place()]
}

test "a bird flies the same way whoever else is in the basket" {
  alone = launch_of([plain_bird(2)]).fly()
  together = launch_of([plain_bird(1), plain_bird(2)]).fly()
  expect alone.journeys[0] == together.journeys[1]
  expect together.journeys[0].steps != together.journeys[1].steps
}

fn ids(roll: RollCall) -> List<List<Int>> {
  [roll.home, roll.flying, roll.boarding].map(entries => entries.map(entry => entry.id))
}

test "a bird moves from one list to another at the minute it lands" {
  journeys = [
    scripted(1, 90, :home),
    scripted(2, 130, :boarding(:finch)),
    scripted(3, 180, :flying(Point(0.0, 0.0))),
    scripted(4, 70, :home),
  ]

  flight = Flight { launch: launch_of([]), journeys }
  expect flight.minutes() == 180
  expect ids(flight.roll_call(69)) == [[], [1, 2, 3, 4], []]
  expect ids(flight.roll_call(70)) == [[4], [1, 2, 3], []]
  expect ids(flight.roll_call(180)) == [[4, 1], [3], [2]]
  expect flight.roll_call(180).home.map(entry => entry.minutes) == [70, 90]
  expect flight.roll_call(80).flying.map(entry => entry.minutes) == [80, 80, 80]
}
