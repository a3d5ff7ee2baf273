import ./chord { Flip }
import ./helpers { MidiNote, read_midi }
import ./link
import ./timing { Length, Tempo }
import ./wall { Apartment, Triangle }

fn saved(code: Str, is_looping: Bool) -> Text {
  read_midi(encode(link.decode(code) else panic("the link wasn't read"), is_looping)).summary()
}

expect saved("C", false) == "60 for 1: 55 0-1, 60 0-1, 64 0-1"
expect saved("C", true) == saved("C", false) and saved("C-LP", true) == saved("C-LP", false)
expect saved("D--8-200", false) == "200 for 8: 57 0-8, 62 0-8, 66 0-8"
expect saved("C-PP-808-40", false) == "40 for 16: 55 0-16, 60 0-16, 64 0-16"
expect saved("C-PP-808-40", true) == "40 for 8: 55 0-8, 60 0-8, 64 0-8"

test "beat by beat, the file has the chords of the frames, and a note that goes on is one note" (
  column: i8,
  frames: List<(Flip, Length)>,
  tempo: Tempo,
  is_looping: Bool,
) {
  start = Triangle { root: Apartment { column, floor: 0 }, quality: :minor }
  var walk = Walk.along(start, frames.map(it => it.0))
  for step, frame in frames { walk.set_length(step, frame.1) }
  walk.set_tempo(tempo)

  var chords = walk.triangles.map(it => it.chord()), by_beat = List<Chord>()
  if is_looping and chords.size > 1 and chords.last() == chords.first() { _ = chords.pop() }
  for step, sung in chords { by_beat.grow_by(walk.lengths[step].beats, sung) }

  var notes = List<MidiNote>()
  for from, sung in by_beat {
    for key in 55..=66 {
      if not sung.has(key % 12) or (from > 0 and by_beat[from - 1].has(key % 12)) { continue }
      beats = by_beat[from..].find_where(it => not it.has(key % 12)) else (by_beat.size - from)
      notes.push(MidiNote { from, key, until: from + beats })
    }
  }

  file = read_midi(encode(walk, is_looping))
  expect file.notes == notes and file.beats == by_beat.size and file.tempo == tempo
}
