// The shortest ways from any chord to any other, and which of them is offered.
import ./chord { Chord, Flip }
import ./note { Note }

// How many flips a chord is from C major. The claims below fail if any entry is wrong.
table flips_from_c_major(quality: chord.Quality, root: Note) -> Int {
  :major | 0                          => 0
  :minor | 0 or 4 or 9                => 1
  :major | 3 or 4 or 5 or 7 or 8 or 9 => 2
  :minor | 10                         => 5
  :minor | _                          => 3
  :major | _                          => 4
}

// Harmony looks the same from every major chord, and like its mirror image from every minor one.
pub fn distance(from: Chord, home: Chord) -> Int {
  claim 0 <= result <= 5
  claim (result == 0) == (from == home)

  match home.quality {
    :major => flips_from_c_major(from.quality, note.wrap(from.root - home.root))
    :minor => flips_from_c_major(from.quality.opposite(), note.wrap(home.root - from.root))
  }
}

// The chord that these flips end on.
pub spec fn destination(from: Chord, flips: [Flip]) -> Chord {
  first = flips.first() else return from
  destination(from.flipped(first), flips[1..])
}

// A way home, and how many of the chords that it leads to have been heard.
pub data Way { flips: List<Flip>, repeats: Int }

// Of the shortest ways, this finds the one with the fewest repeats. P wins a tie, and then L.
pub fn find(from: Chord, home: Chord, heard: Set<Chord>) -> Way {
  claim destination(from, result.flips) == home
  claim result.flips.size == distance(from, home)
  decreases distance(from, home)

  var best: Way? = none
  for flip in Flip.all {
    next = from.flipped(flip)
    if distance(next, home) >= distance(from, home) { continue }
    rest = find(next, home, heard)
    repeats = Int(heard.has(next)) + rest.repeats
    if best is some(rival) and rival.repeats <= repeats { continue }
    best = Way { flips: [flip] + rest.flips, repeats }
  }

  // Only from home does no flip get nearer.
  best else Way { flips: [], repeats: 0 }
}

proof fn a_flip_gains_at_most_one(from: Chord, home: Chord, flip: Flip) {
  claim distance(from, home) <= distance(from.flipped(flip), home) + 1
}

// `find` takes exactly `distance` flips, and no other list of flips gets home in fewer.
pub proof fn no_way_home_is_shorter(from: Chord, home: Chord, other_way: [Flip]) {
  require destination(from, other_way) == home
  claim distance(from, home) <= other_way.size

  if other_way.size > 0 {
    // The first flip gets at most one nearer, and the same argument covers the rest.
    a_flip_gains_at_most_one(from, home, other_way[0])
    no_way_home_is_shorter(from.flipped(other_way[0]), home, other_way[1..])
  }
}
