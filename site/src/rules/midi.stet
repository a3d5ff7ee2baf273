// A walk as a standard MIDI file, with one track and a quarter note to the beat.
import ./chord { Chord }
import ./note { Note }
import ./piece { Hold }
import ./timing
import ./voices { Changes }
import ./walk { Walk }

const ticks_per_beat = 480
const velocity: u8 = 80

// These are the events, or the bytes that they begin with.
const note_off: u8 = 0x80
const note_on: u8 = 0x90
const set_tempo: List<u8> = [0xff, 0x51, 3]
const empty_text: List<u8> = [0xff, 0x01, 0]
const end_of_track: List<u8> = [0xff, 0x2f, 0]

// The notes lie from the G below middle C to the F♯ above it.
fn key_of(sung: Note) -> u8 {
  claim 55 <= result <= 66 and result % 12 == sung

  u8(55 + note.wrap(sung - 55))
}

// The notes that end and begin together, this many beats after the last ones did.
data Turn { beats_later: Int, changes: Changes }

// There's a turn into each chord, and one more into silence.
fn turns(holds: [Hold]) -> List<Turn> {
  claim result.size == holds.size + 1
  claim every i in 0..result.size { is_turn_into(result[i], holds, i) }

  // A note that two chords in a row share is neither ended nor struck again.
  claim every i in 1..holds.size {
    every sung: Note {
      if holds[i - 1].chord.has(sung) and holds[i].chord.has(sung) {
        not result[i].changes.stopping.has(sung) and not result[i].changes.starting.has(sung)
      }
    }
  }

  var made = List<Turn>(), sounding: Chord? = none, beats = 0
  for at, hold in holds {
    invariant made.size == at and sounding == chord_of(holds, at - 1)
    invariant beats == if at == 0 { 0 } else { holds[at - 1].beats }

    made.push(Turn { beats_later: beats, changes: voices.changes(sounding, hold.chord) })
    sounding = hold.chord
    beats = hold.beats
  }

  made.push(Turn { beats_later: beats, changes: voices.changes(sounding, none) })
  made
}

spec fn is_turn_into(turn: Turn, holds: [Hold], i: Int) -> Bool {
  turn.beats_later == (if i == 0 { 0 } else { holds[i - 1].beats })
    and turn.changes == voices.changes(chord_of(holds, i - 1), chord_of(holds, i))
}

spec fn chord_of(holds: [Hold], i: Int) -> Chord? {
  if 0 <= i < holds.size { holds[i].chord } else { none }
}

pub fn encode(walk: Walk, is_looping: Bool) -> List<u8> {
  var track = List<u8>(), microseconds = List<u8>()
  microseconds.put_be32(u32(timing.beat_at(walk.tempo).micros()))
  put_event(edit track, 0, set_tempo + microseconds[1..])
  for turn in turns(piece.holds(walk, is_looping)) { put_turn(edit track, turn) }
  put_event(edit track, 0, end_of_track)

  // The header has six bytes: format 0, one track, and the ticks in a quarter note.
  var file = concat(["MThd", [0, 0, 0, 6, 0, 0, 0, 1]])
  file.put_be16(ticks_per_beat)
  file.extend("MTrk")
  file.put_be32(u32(track.size))
  file + track
}

fn put_turn(edit track: List<u8>, turn: Turn) {
  var beats = turn.beats_later
  for (status, notes) in [(note_off, turn.changes.stopping), (note_on, turn.changes.starting)] {
    for sung in notes {
      put_event(edit track, beats, [status, key_of(sung), velocity])
      beats = 0
    }
  }

  // If the chord is the same again, an empty event passes the time, since a wait can't be any
  // length.
  if beats > 0 { put_event(edit track, beats, empty_text) }
}

// An event follows its wait in ticks, which has seven bits to a byte. A frame's fits in two.
fn put_event(edit track: List<u8>, beats_later: Int, event: [u8]) {
  require 0 <= beats_later <= 8

  ticks = beats_later * ticks_per_beat
  if ticks >= 128 { track.push(u8(128 + ticks / 128)) }
  track.push(u8(ticks % 128))
  track.extend(event)
}
