import ../helpers/birds { any_trust }

const even: Trust = ByCue { sun: 33, landmarks: 33, compass: 34 }

test "trust flows from the worse cues to the better ones" {
  // Landmarks beat the sun by 12° and the compass by 42°, and the sun beats the compass by 30°.
  learned = learn(even, ByCue { sun: 18, landmarks: 6, compass: 48 })
  expect learned == ByCue { sun: 33 - 2 + 5, landmarks: 33 + 2 + 7, compass: 34 - 7 - 5 }
}

test "a lone cue wins trust if it helps, and loses trust if it misleads" {
  helped = learn(even, ByCue { sun: none, landmarks: none, compass: 5 })
  expect helped == ByCue { sun: 28, landmarks: 28, compass: 44 }
  misled = learn(even, ByCue { sun: none, landmarks: none, compass: 170 })
  expect misled == ByCue { sun: 40, landmarks: 40, compass: 20 }
}

test "nothing is learned if no cue spoke, if they all tied, or if they all misled" {
  expect learn(even, ByCue { sun: none, landmarks: none, compass: none }) == even
  expect learn(even, ByCue { sun: 9, landmarks: 9, compass: 9 }) == even
  expect learn(even, ByCue { sun: 40, landmarks: 60, compass: 180 }) == even
}

test "a cue that always misleads keeps a little trust" {
  var trust = even
  for _ in 0..30 {
    trust = learn(trust, ByCue { sun: 0, landmarks: 0, compass: 180 })
  }

  expect trust == ByCue { sun: 48, landmarks: 48, compass: 4 }
}

fn shares(sun: Percent, landmarks: Percent, compass: Percent) -> Trust {
  ByCue { sun, landmarks, compass }
}

test "what a misleading cue loses goes to the one that helped, and not to the silent one" {
  expect learn(shares(43, 20, 37), ByCue { sun: none, landmarks: 29, compass: 60 })
    == shares(42, 32, 26)
  expect learn(shares(52, 28, 20), ByCue { sun: 34, landmarks: none, compass: 137 })
    == shares(67, 27, 6)
}

test "with no cue that helped, the silent ones gain, and three that misled teach nothing" {
  expect learn(shares(38, 51, 11), ByCue { sun: none, landmarks: none, compass: 109 })
    == shares(41, 54, 5)
  expect learn(shares(30, 30, 40), ByCue { sun: 40, landmarks: 50, compass: 180 })
    == shares(30, 30, 40)
}

// The rule, one payment at a time. Each cue pays each that beat it without misleading, and a silent
// one counts as 35° off.
fn learn_slowly(trust: Trust, errors: Errors) -> List<Int> {
  offs = Cue.all.map(cue => min(errors.of(cue) else 35, 75))
  helper = offs.find_where(off => off < 35)
  var after = Cue.all.map(cue => Int(trust.of(cue)))
  for payer, cue in Cue.all {
    for winner, rival in Cue.all {
      if offs[winner] > 35 or offs[winner] >= offs[payer] { continue }
      points = min((offs[payer] - offs[winner] + 5) / 6, (trust.of(cue) - 4) / 2)
      after[payer] -= points
      after[if errors.of(rival) is none { helper else winner } else { winner }] += points
    }
  }

  after
}

test "learning agrees with a slow model, on both sides of every limit" (sun: u8, landmarks: u8) {
  trust = any_trust(sun, landmarks)
  offs: List<Degrees?> = [none, 0, 29, 34, 35, 36, 60, 75, 180]
  for a in offs {
    for b in offs {
      for c in offs {
        errors: Errors = ByCue { sun: a, landmarks: b, compass: c }
        learned = learn(trust, errors)
        expect Cue.all.map(cue => Int(learned.of(cue))) == learn_slowly(trust, errors)
      }
    }
  }
}
