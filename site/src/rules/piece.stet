// A walk as a piece of music: which of its frames are sung, and how one leads to the next.
import ./chord { Chord, Flip }
import ./walk { Walk }

// This is the rule that the claims hold the code to.
pub spec fn is_sung(walk: Walk, step: Int) -> Bool {
  0 <= step < walk.lengths.size and walk.lengths[step] != :passing
}

// The frame that's sung after this one, or none if the piece is over.
pub fn next_step(walk: Walk, step: Int) -> Int? {
  require 0 <= step <= walk.flips.size
  claim match result {
    some(next) => step < next and is_sung(walk, next) and is_silent(walk, step + 1, next)
    none => is_silent(walk, step + 1, walk.lengths.size)
  }

  for next in step + 1..walk.lengths.size {
    if walk.lengths[next] != :passing { return next }
  }

  none
}

pub spec fn is_silent(walk: Walk, from: Int, until: Int) -> Bool {
  every step in from..until { not is_sung(walk, step) }
}

// A change of chord that goes straight over some flips.
pub data Cut { from: Chord, to: Chord, flips: List<Flip> }

// This is none if the piece is over, or goes on by a single flip.
pub fn cut_after(walk: Walk, step: Int) -> Cut? {
  next = try next_step(walk, step)
  if next == step + 1 { return none }
  Cut { from: walk.chord_at(step), to: walk.chord_at(next), flips: walk.flips[step..next] }
}
