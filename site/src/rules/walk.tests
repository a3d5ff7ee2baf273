import ./chord { Quality }
import ./helpers { shortest_ways, walked }
import ./wall { Apartment }

test "a walk that hasn't moved is at home, and has heard one chord" {
  walk = walked("")
  expect walk.way_home().is_empty() and walk.chords_heard() == 1 and walk.last_heard(0) is none
}

test "a chord that comes back is noticed, even at other windows" {
  walk = walked("PLPLPL")
  expect walk.triangles.map(it => it.chord().symbol()) == ["C", "Cm", "A♭", "G♯m", "E", "Em", "C"]
  expect walk.last_heard(5) is none and walk.last_heard(6) == 0
  expect walk.here() != walk.start() and walk.way_home().is_empty()
  expect walk.chords_heard() == 6
}

test "a return is to the latest visit, and not the first" {
  expect walked("PPRR").last_heard(4) == 2
}

test "the way home goes on round a loop when that's shorter than turning back" {
  expect walked("PLPL").way_home() == [:parallel, :leading_tone]
}

fn letters_of(flips: [Flip]) -> Text { flips.map(flip => flip.letter).join("") }

// This goes by the words of README.md, and shares nothing with way_home.stet.
fn expected_way_home(walk: Walk) -> List<Flip> {
  had = walk.triangles.map(it => it.chord())
  ranked = shortest_ways(walk.here(), walk.home()).sorted_by(way => {
    repeats = way.triangles.count(it => had.has(it.chord()))
    (repeats, way.flips.map(flip => "PLR".find(flip.letter[0]) else panic("that isn't a flip")))
  })

  ranked[0].flips
}

test "the way home is the freshest of the shortest, and stays so all along it" (
  column: i8,
  floor: i8,
  quality: Quality,
  flips: List<Flip>,
) {
  var walk = Walk.along(Triangle { root: Apartment { column, floor }, quality }, flips)
  offered = walk.way_home()
  expect offered == expected_way_home(walk)
  for step, flip in offered {
    walk.flip(flip)
    expect walk.way_home() == offered[step + 1..]
  }
}

test "from the farthest chord, the way home avoids whichever way was taken there" {
  for out in shortest_ways(wall.c_major, walked("RLRLP").here().chord()) {
    expect out.way_home() == expected_way_home(out)
    expect out.walk_home().triangles.count(it => out.visits().has(it.chord())) == 2
  }
}

test "a chord counts once, however often it was heard, and if all were heard P comes first" {
  // Cm and A♭ have each come four times, and Em and E once.
  expect letters_of(walked("PLPLPLPLLLLLP").way_home()) == "PLP"
  expect letters_of(walked("RL".repeat(12) + "PLP").way_home()) == "PLP"
}

test "a fresh first chord doesn't win if the rest of its way has been heard" {
  // From B major, L leads to E♭m, which is new, but then to E♭ and Cm, which aren't.
  expect letters_of(walked("PRLPLP").way_home()) == "RLPL"
}

test "only a frame between the first and the last can be passing" {
  var walk = walked("LP")
  expect [-1, 0, 1, 2, 3].filter(step => walk.allows(step, :passing)) == [1]
  expect [-1, 0, 1, 2, 3].filter(step => walk.allows(step, :eight)) == [0, 1, 2]
  expect not walk.set_length(2, :passing) and walk == walked("LP")
  walk.flip(:parallel)
  expect walk.set_length(2, :passing) and walk.lengths == [:one, :one, :passing, :one]
}
