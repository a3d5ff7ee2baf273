// How long a frame of the film lasts in a replay.

// A replay goes straight over a passing frame.
pub table Length | beats: Int | label: Str {
  one            | 1          | "1 beat"
  two            | 2          | "2 beats"
  four           | 4          | "4 beats"
  eight          | 8          | "8 beats"
  passing        | 0          | "passing"
}

pub const slowest = 40
pub const fastest = 200

// In beats a minute.
pub type Tempo = Int where slowest <= it <= fastest

pub const usual_tempo: Tempo = 60

pub fn Length.duration(self, tempo: Tempo) -> Duration { 1m * @beats / tempo }

expect Length.one.duration(60) == 1s and Length.eight.duration(40) == 12s
