// Which voices have to stop and start when the chord changes, and the pitches that they sing.
import math
import ./chord { Chord, Flip }
import ./note { Note }

// A voice that's in neither list carries on without a break.
pub data Changes { stopping: List<Note>, starting: List<Note> }

spec fn is_in(sung: Note, chord: Chord?) -> Bool { chord is some(triad) and triad.has(sung) }

// The list has, once each, just the notes that are in one chord and not in the other.
spec fn is_difference(listed: [Note], these: Chord?, others: Chord?) -> Bool {
  every sung: Note {
    listed.count(it => it == sung) == Int(is_in(sung, these) and not is_in(sung, others))
  }
}

fn only_in(these: Chord?, others: Chord?) -> List<Note> {
  claim is_difference(result, these, others)

  sung = these else return []
  other = others else return sung.notes()
  var found = List<Note>()
  if not other.has(sung.root) { found.push(sung.root) }
  if not other.has(sung.third()) { found.push(sung.third()) }
  if not other.has(sung.fifth()) { found.push(sung.fifth()) }
  found
}

// None is silence.
pub fn changes(before: Chord?, after: Chord?) -> Changes {
  claim is_difference(result.stopping, before, after)
  claim is_difference(result.starting, after, before)

  Changes { stopping: only_in(before, after), starting: only_in(after, before) }
}

pub proof fn a_flip_changes_one_voice(before: Chord, flip: Flip, is_cut: Bool) {
  claim changes(before, before.flipped(flip)).stopping == [before.handoff(flip).from]
  claim changes(before, before.flipped(flip)).starting == [before.handoff(flip).to]
  claim changes(before, before.flipped(flip)).slides(is_cut) == [before.handoff(flip).semitones()]
}

pub proof fn a_shared_note_is_left_alone(before: Chord, after: Chord, sung: Note) {
  require before.has(sung) and after.has(sung)
  claim not changes(before, after).stopping.has(sung)
  claim not changes(before, after).starting.has(sung)
}

// In a handoff or a cut, each voice that starts picks up the pitch of one that stops, and slides by
// this many semitones. After any other jump, they start on their own notes.
pub fn Changes.slides(self, is_cut: Bool) -> List<Int> {
  claim result.size == @starting.size

  if @stopping is [a] and @starting is [x] { return [note.interval(a, x)] }
  if is_cut and @stopping is [a, b] and @starting is [x, y] { return slides_of_two(a, b, x, y) }
  if is_cut and @stopping is [a, b, c] and @starting is [x, y, z] {
    from_a = [note.interval(a, x)] + slides_of_two(b, c, y, z)
    from_b = [note.interval(b, x)] + slides_of_two(a, c, y, z)
    from_c = [note.interval(c, x)] + slides_of_two(a, b, y, z)
    return shorter(shorter(from_a, from_b), from_c)
  }

  @starting.map(_ => 0)
}

// The shorter way for two voices on a and b to reach x and y.
fn slides_of_two(a: Note, b: Note, x: Note, y: Note) -> List<Int> {
  shorter([note.interval(a, x), note.interval(b, y)], [note.interval(b, x), note.interval(a, y)])
}

fn shorter(take one: List<Int>, take other: List<Int>) -> List<Int> {
  if one.sum(it => it.abs()) <= other.sum(it => it.abs()) { one } else { other }
}

// `key` is a MIDI note number, where 60 is middle C.
pub data Octave { key: Int, loudness: F64 }

const lowest_key = 45

// Some walks rise forever, so a voice with one pitch would sooner or later have to leap back down.
// Each resident sings in three octaves instead, fading out at the top and in at the bottom, as in a
// Shepard tone. Every step is then a small one, and a chord sounds the same whenever it comes back.
pub fn octaves(sung: Note) -> List<Octave> {
  List.filled_by(3, i => {
    height = note.wrap(sung - lowest_key) + 12 * i
    loudness = (1.0 - (math.tau * (F64(height) + 0.5) / 36.0).cos()) / 3.0
    Octave { key: lowest_key + height, loudness }
  })
}

pub fn hertz(key: Int) -> F64 { 440.0 * 2.0.pow(F64(key - 69) / 12.0) }
