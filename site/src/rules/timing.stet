// How long a frame of the film lasts in a replay.

// A replay goes straight over a passing frame.
pub table Length | beats: Int | label: Str {
  one            | 1          | "1 beat"
  two            | 2          | "2 beats"
  four           | 4          | "4 beats"
  eight          | 8          | "8 beats"
  passing        | 0          | "passing"
}

pub const slowest = 40
pub const fastest = 200

// In beats a minute.
pub type Tempo = Int where slowest <= it <= fastest

pub const usual_tempo: Tempo = 60

// This is to the nearest microsecond, as a MIDI file has it.
pub fn beat_at(tempo: Tempo) -> Duration {
  claim 2 * (result.micros() * tempo - 60_000_000).abs() <= tempo

  1us * ((60_000_000 + tempo / 2) / tempo)
}

pub fn Length.duration(self, tempo: Tempo) -> Duration { beat_at(tempo) * @beats }

expect Length.one.duration(60) == 1s and Length.eight.duration(40) == 12s
expect Length.eight.duration(90) == 8 * 666_667us

// When the next chord is due, after one of this length that was `due` and really `began`. Lateness
// that's under `leeway` comes out of its length.
pub fn next_due(due: Duration, began: Duration, length: Duration, leeway: Duration) -> Duration {
  require 0s <= due and 0s <= began and 0s <= length
  claim if began - due < leeway { result == due + length } else { result == began + length }

  // However late a chord is, it loses less than the leeway, so none is rushed to catch up.
  claim result >= began + length or result > began + (length - leeway)

  (if began - due < leeway { due } else { began }) + length
}

expect next_due(1s, 1.999s, 4s, 1s) == 5s and next_due(1s, 2s, 4s, 1s) == 6s
