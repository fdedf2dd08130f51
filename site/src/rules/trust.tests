const even: Trust = ByCue { sun: 33, landmarks: 33, compass: 34 }

test "trust flows from the worse cues to the better ones" {
  // Landmarks beat the sun by 12° and the compass by 42°, and the sun beats the compass by 30°.
  learned = learn(even, ByCue { sun: 18, landmarks: 6, compass: 48 })
  expect learned == ByCue { sun: 33 - 2 + 5, landmarks: 33 + 2 + 7, compass: 34 - 7 - 5 }
}

test "a lone cue wins trust if it helps, and loses trust if it misleads" {
  helped = learn(even, ByCue { sun: none, landmarks: none, compass: 5 })
  expect helped == ByCue { sun: 28, landmarks: 28, compass: 44 }
  misled = learn(even, ByCue { sun: none, landmarks: none, compass: 170 })
  expect misled == ByCue { sun: 40, landmarks: 40, compass: 20 }
}

test "nothing is learned if no cue spoke, if they all tied, or if they all misled" {
  expect learn(even, ByCue { sun: none, landmarks: none, compass: none }) == even
  expect learn(even, ByCue { sun: 9, landmarks: 9, compass: 9 }) == even
  expect learn(even, ByCue { sun: 40, landmarks: 60, compass: 180 }) == even
}

test "a cue that always misleads keeps a little trust" {
  var trust = even
  for _ in 0..30 {
    trust = learn(trust, ByCue { sun: 0, landmarks: 0, compass: 180 })
  }

  expect trust == ByCue { sun: 48, landmarks: 48, compass: 4 }
}
