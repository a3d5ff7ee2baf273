import ./helpers { walked }

test "a walk that hasn't moved is at home, and has heard one chord" {
  walk = walked("")
  expect walk.way_home().is_empty() and walk.chords_heard() == 1 and walk.last_heard(0) is none
}

test "a chord that comes back is noticed, even at other windows" {
  walk = walked("PLPLPL")
  expect walk.triangles.map(it => it.chord().symbol()) == ["C", "Cm", "A♭", "G♯m", "E", "Em", "C"]
  expect walk.last_heard(5) is none and walk.last_heard(6) == 0
  expect walk.here() != walk.start() and walk.way_home().is_empty()
  expect walk.chords_heard() == 6
}

test "a return is to the latest visit, and not the first" {
  expect walked("PPRR").last_heard(4) == 2
}

test "the way home goes on round a loop when that's shorter than turning back" {
  expect walked("PLPL").way_home() == [:parallel, :leading_tone]
}

test "only a frame between the first and the last can be passing" {
  var walk = walked("LP")
  expect [-1, 0, 1, 2, 3].filter(step => walk.allows(step, :passing)) == [1]
  expect [-1, 0, 1, 2, 3].filter(step => walk.allows(step, :eight)) == [0, 1, 2]
  expect not walk.set_length(2, :passing) and walk == walked("LP")
  walk.flip(:parallel)
  expect walk.set_length(2, :passing) and walk.lengths == [:one, :one, :passing, :one]
}
