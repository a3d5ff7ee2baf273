const c_major = Chord { root: 0, quality: :major }

fn all_chords() -> List<Chord> {
  List.filled_by(24, i => Chord { root: i % 12, quality: if i < 12 { :major } else { :minor } })
}

// This search knows nothing of flips. It spreads out to the chords that share two notes.
fn searched_distance(from: Chord, home: Chord) -> Int {
  var reached: List<Chord> = [from], rounds = 0
  while not reached.has(home) {
    reached = all_chords().filter(next => {
      reached.any(known => known.notes().count(sung => next.has(sung)) >= 2)
    })

    rounds += 1
  }

  rounds
}

test "between every two chords, the way arrives and is as short as a search finds" {
  for from in all_chords() {
    for home in all_chords() {
      way = find(from, home, Set()).flips
      var here = from
      for flip in way { here = here.flipped(flip) }
      expect here == home and way.size == searched_distance(from, home)
    }
  }
}

test "B♭ minor is the farthest chord from C major" {
  expect all_chords().filter(far => distance(far, c_major) == 5).map(far => far.name())
    == ["B♭ minor"]
}

expect find(c_major, c_major, Set()).flips.is_empty()
expect find(Chord { root: 4, quality: :major }, c_major, Set()).flips == [:parallel, :leading_tone]
