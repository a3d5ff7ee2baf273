// A walk as a piece of music: which of its frames are sung, and how one leads to the next.
import ./chord { Chord, Flip }
import ./walk { Walk }

// This is the rule that the claims hold the code to.
spec fn is_sung(walk: Walk, step: Int, is_looping: Bool) -> Bool {
  0 <= step < walk.lengths.size
    and walk.lengths[step] != :passing
    and not (is_looping and 0 < step == walk.flips.size and walk.chord_at(step) == walk.chord_at(0))
}

spec fn is_silent(walk: Walk, from: Int, until: Int, is_looping: Bool) -> Bool {
  every step in from..until { not is_sung(walk, step, is_looping) }
}

// `next` is the first frame after `step` that's sung. If there's none, a loop goes to its start.
pub spec fn follows(walk: Walk, step: Int, next: Int?, is_looping: Bool) -> Bool {
  if next is some(later) and later > step {
    is_sung(walk, later, is_looping) and is_silent(walk, step + 1, later, is_looping)
  } else {
    is_silent(walk, step + 1, walk.lengths.size, is_looping)
      and next == if is_looping { some(0) } else { none }
  }
}

// A loop leaves out a last frame that has come home, so that home isn't held twice.
fn frames_in_round(walk: Walk, is_looping: Bool) -> Int {
  has_come_home = not walk.flips.is_empty() and walk.here().chord() == walk.home()
  if is_looping and has_come_home { walk.flips.size } else { walk.lengths.size }
}

// The step of the frame that's sung after this one, or none if the piece is over.
pub fn next_step(walk: Walk, step: Int, is_looping: Bool) -> Int? {
  require 0 <= step <= walk.flips.size
  claim follows(walk, step, result, is_looping)

  for next in step + 1..frames_in_round(walk, is_looping) {
    if walk.lengths[next] != :passing { return next }
  }

  if is_looping { 0 } else { none }
}

// A change of chord that goes straight over some flips.
pub data Cut { from: Chord, to: Chord, flips: List<Flip> }

// This is none if `next` is the very next frame, or there are no flips to go over.
pub fn cut_between(walk: Walk, step: Int, next: Int) -> Cut? {
  require 0 <= step <= walk.flips.size and (next == 0 or step < next <= walk.flips.size)
  claim if result is none {
    next == step + 1 or walk.chord_at(next) == walk.chord_at(step)
  }

  if next == step + 1 { return none }

  // From a loop's end to its start, there's the rest of the walk and then the way home.
  flips: List<Flip> = if next > step {
    walk.flips[step..next]
  } else {
    walk.flips[step..] + walk.way_home()
  }

  if flips.is_empty() { return none }
  Cut { from: walk.chord_at(step), to: walk.chord_at(next), flips }
}

// A chord, and how long it's held.
pub data Hold { chord: Chord, beats: Int }

// What a replay sings, or one round of it.
pub fn holds(walk: Walk, is_looping: Bool) -> List<Hold> {
  claim result == holds_before(walk, walk.lengths.size, is_looping)

  var sung = List<Hold>()
  for step in 0..frames_in_round(walk, is_looping) {
    invariant sung == holds_before(walk, step, is_looping)

    length = walk.lengths[step]
    if length != :passing {
      sung.push(Hold { chord: walk.chord_at(step), beats: length.beats })
    }
  }

  sung
}

spec fn holds_before(walk: Walk, end: Int, is_looping: Bool) -> [Hold] {
  range_list(0, end)
    .filter(step => is_sung(walk, step, is_looping))
    .map(step => Hold { chord: walk.triangles[step].chord(), beats: walk.lengths[step].beats })
}
