import ../helpers/games { played_by_default }

test "each flight's tally is its last roll call's" {
  for launch in played_by_default(6, 5).log() {
    roll = launch.fly().roll_call(180)
    expect sum_up(launch).tally()
      == Tally { home: roll.home.size, flying: roll.flying.size, boarding: roll.boarding.size }
  }
}
