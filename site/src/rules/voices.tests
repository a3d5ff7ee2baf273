const c_major = Chord { root: 0, quality: :major }

expect changes(none, c_major) == Changes { stopping: [], starting: [0, 4, 7] }
expect changes(c_major, none) == Changes { stopping: [0, 4, 7], starting: [] }
expect changes(c_major, c_major.flipped(:leading_tone)).slides(false) == [-1]
expect changes(c_major, Chord { root: 4, quality: :major }).slides(false) == [0, 0]
expect changes(c_major, Chord { root: 4, quality: :major }).slides(true) == [1, -1]
expect changes(none, c_major).slides(true) == [0, 0, 0]
expect hertz(69) == 440.0 and hertz(60).to_fixed(2) == "261.63"

test "every note is sung in its own octaves, and is as loud as any other" (sung: Note) {
  expect octaves(sung).all(octave => octave.key % 12 == sung)
  expect octaves(sung).sum(octave => octave.loudness).to_fixed(6) == "1.000000"
}

test "in a handoff, each octave that can be heard has one just a step away to take over" (
  before: Chord,
  flip: Flip,
) {
  handoff = before.handoff(flip)
  for octave in octaves(handoff.from) {
    is_taken_over = octaves(handoff.to).any(next => next.key == octave.key + handoff.semitones())
    expect is_taken_over or octave.loudness < 0.02
  }
}

test "in a cut between any two chords, the voices slide by the fewest semitones in all" {
  chords = List.filled_by(24, i => Chord { root: i % 12, quality: chord.Quality.all[i / 12] })
  orders = [[0, 1, 2], [0, 2, 1], [1, 0, 2], [1, 2, 0], [2, 0, 1], [2, 1, 0]]
  for before in chords {
    for after in chords {
      due = changes(before, after)
      slides = due.slides(true)
      origins = List.filled_by(slides.size, i => (due.starting[i] - slides[i] + 12) % 12)
      expect origins.sorted() == due.stopping.map(sung => Int(sung)).sorted()
      totals = orders.map(order => [0, 1, 2].sum(i => {
        gap = (before.notes()[i] - after.notes()[order[i]]).abs()
        min(gap, 12 - gap)
      }))

      expect slides.sum(slide => slide.abs()) == totals.min()
    }
  }
}
