// The three cues, how a bird shares its trust among them, and how a flight changes the shares.
import json { Json }

pub table Cue | label: Str {
  sun         | "Sun"
  landmarks   | "Landmarks"
  compass     | "Compass"
}

// One value for each cue.
pub data ByCue<T> { sun: T, landmarks: T, compass: T }
pub ByCue<T: Json> is Json

pub fn ByCue.of(self, cue: Cue) -> read T {
  match cue {
    :sun => @sun
    :landmarks => @landmarks
    :compass => @compass
  }
}

// No bird ever gives up on a cue altogether.
pub const least_trust = 4

pub type Percent = Int where least_trust <= it <= 100

pub type Trust = ByCue<Percent> where it.sun + it.landmarks + it.compass == 100

pub type Degrees = Int where 0 <= it <= 180

// How far from home each cue pointed on a flight, on average. It's none for a cue that was silent
// all the way.
pub type Errors = ByCue<Degrees?>

// A cue that's further off than this has done more harm than good.
pub const misleading_error = 35

// Past this, a wrong cue is just wrong. The limit keeps one bad day from undoing a bird's training.
const worst_error = 75

// Each time a cue beats another by this many degrees, it wins a point of trust from it.
const degrees_per_point = 6

// How helpful a cue was. Silence counts as zero, so it's better than being misled.
fn merit(error: Degrees?) -> Int {
  misleading_error - min(error else misleading_error, worst_error)
}

// The trust that passes from one cue to another. Each cue has two rivals, so it can give either one
// no more than half of what it can spare.
fn handed_over(trust: Trust, errors: Errors, from: Cue, to: Cue) -> Int {
  (loser, winner) = (merit(errors.of(from)), merit(errors.of(to)))
  if winner < 0 or winner <= loser { return 0 }
  min((winner - loser).ceil_div(degrees_per_point), (trust.of(from) - least_trust) / 2)
}

// A silent cue earned nothing, so if another helped, that one is credited with what it won.
fn credited(trust: Trust, errors: Errors, from: Cue, to: Cue) -> Int {
  third = third_cue(from, to)
  if errors.of(to) is none and merit(errors.of(third)) > 0 { return 0 }
  is_owed = errors.of(third) is none and merit(errors.of(to)) > 0
  handed_over(trust, errors, from, to)
    + (if is_owed { handed_over(trust, errors, from, third) } else { 0 })
}

fn third_cue(one: Cue, other: Cue) -> Cue {
  if one != :sun and other != :sun { return :sun }
  if one != :landmarks and other != :landmarks { :landmarks } else { :compass }
}

// A bird's trust after a flight on which its cues were off by `errors`.
pub fn learn(trust: Trust, errors: Errors) -> Trust {
  // The cue that helped most never loses, and gains if a worse one has any trust to spare.
  claim every cue: Cue {
    if helped_most(errors, cue) { result.of(cue) >= trust.of(cue) }
  }

  claim every cue: Cue {
    every rival: Cue {
      if helped_most(errors, cue) and did_worse(errors, rival, cue) and trust.of(rival) >= 6 {
        result.of(cue) > trust.of(cue)
      }
    }
  }

  // A bird never comes to rely more on a cue that led it astray.
  claim every cue: Cue {
    if misled(errors, cue) { result.of(cue) <= trust.of(cue) }
  }

  // It relies on that cue less, as long as there's another that didn't lead it astray.
  claim every cue: Cue {
    if misled(errors, cue)
        and trust.of(cue) >= 6
        and (any rival: Cue { not misled(errors, rival) }) {
      result.of(cue) < trust.of(cue)
    }
  }

  // A cue that helped loses at most six points for each one that pointed nearer to home.
  claim every cue: Cue {
    if errors.of(cue) is some(error) and error < 35 {
      nearer = Cue.all.count(rival => (errors.of(rival) else 180) < error)
      result.of(cue) >= trust.of(cue) - 6 * nearer
    }
  }

  // A silent cue gains only on a day when another led the bird astray.
  claim every cue: Cue {
    if errors.of(cue) is none and result.of(cue) > trust.of(cue) {
      any rival: Cue { misled(errors, rival) }
    }
  }

  // Nor does it ever gain what a cue that helped has earned.
  claim every cue: Cue {
    if errors.of(cue) is none and (any rival: Cue { helped(errors, rival) }) {
      result.of(cue) <= trust.of(cue)
    }
  }

  sun_from_landmarks = net_gain(trust, errors, :sun, :landmarks)
  sun_from_compass = net_gain(trust, errors, :sun, :compass)
  landmarks_from_compass = net_gain(trust, errors, :landmarks, :compass)
  ByCue {
    sun: trust.sun + sun_from_landmarks + sun_from_compass,
    landmarks: trust.landmarks - sun_from_landmarks + landmarks_from_compass,
    compass: trust.compass - sun_from_compass - landmarks_from_compass,
  }
}

fn net_gain(trust: Trust, errors: Errors, cue: Cue, rival: Cue) -> Int {
  credited(trust, errors, rival, cue) - credited(trust, errors, cue, rival)
}

spec fn helped(errors: Errors, cue: Cue) -> Bool { (errors.of(cue) else 180) < 35 }

// The cue pointed less than 35° from home, and no other pointed closer.
spec fn helped_most(errors: Errors, cue: Cue) -> Bool {
  error = errors.of(cue) else return false
  error < 35 and (every rival: Cue { (errors.of(rival) else 180) >= error })
}

spec fn misled(errors: Errors, cue: Cue) -> Bool { (errors.of(cue) else 0) > 35 }

spec fn did_worse(errors: Errors, rival: Cue, cue: Cue) -> Bool {
  (errors.of(rival) else 180) > (errors.of(cue) else 180)
}
