const c_major = Chord { root: 0, quality: :major }
const c_minor = Chord { root: 0, quality: :minor }

fn spelled(chord: Chord) -> Text { chord.notes().map(sung => chord.spell(sung)).join(" ") }

test "P, L and R lead where the textbooks say" {
  expect Flip.all.map(flip => c_major.flipped(flip).name()) == ["C minor", "E minor", "A minor"]
  expect Flip.all.map(flip => c_minor.flipped(flip).symbol()) == ["C", "A♭", "E♭"]
}

test "P and L move a note by one semitone, and R by two" {
  expect Flip.all.map(flip => c_major.handoff(flip).semitones()) == [-1, -1, 2]
  expect Flip.all.map(flip => c_minor.handoff(flip).semitones()) == [1, 1, -2]
}

test "a black key is spelled to suit its chord" {
  expect spelled(Chord { root: 4, quality: :major }) == "E G♯ B"
  expect spelled(Chord { root: 5, quality: :minor }) == "F A♭ C"
}

test "every chord's letters go up in thirds" {
  chord = Chord { root: each(0..12), quality: each(Quality.major, Quality.minor) }
  letters = spelled(chord).replace("♯", "").replace("♭", "")
  expect "C E G B D F A C E".contains(letters)
}
