// The shortest way from any chord to any other.
import ./chord { Chord, Flip }
import ./note { Note }

// How many flips a chord is from C major. The claims below fail if any entry is wrong.
table flips_from_c_major(quality: chord.Quality, root: Note) -> Int {
  :major | 0                          => 0
  :minor | 0 or 4 or 9                => 1
  :major | 3 or 4 or 5 or 7 or 8 or 9 => 2
  :minor | 10                         => 5
  :minor | _                          => 3
  :major | _                          => 4
}

// Harmony looks the same from every major chord, and like its mirror image from every minor one.
pub fn distance(from: Chord, home: Chord) -> Int {
  claim 0 <= result <= 5
  claim (result == 0) == (from == home)

  match home.quality {
    :major => flips_from_c_major(from.quality, note.wrap(from.root - home.root))
    :minor => flips_from_c_major(from.quality.opposite(), note.wrap(home.root - from.root))
  }
}

fn next_flip(from: Chord, home: Chord) -> Flip {
  require from != home
  claim distance(from.flipped(result), home) == distance(from, home) - 1

  flips_left = distance(from, home)
  if distance(from.flipped(:parallel), home) < flips_left { return :parallel }
  if distance(from.flipped(:leading_tone), home) < flips_left { return :leading_tone }
  :relative
}

// The chord that these flips end on.
pub spec fn destination(from: Chord, flips: [Flip]) -> Chord {
  first = flips.first() else return from
  destination(from.flipped(first), flips[1..])
}

pub fn find(from: Chord, home: Chord) -> List<Flip> {
  claim destination(from, result) == home
  claim result.size == distance(from, home)

  // Some other ways of five flips would leave the wide shot's flat frame.
  claim if result.size == 5 { result[0] == :parallel }
  decreases distance(from, home)

  if from == home { return [] }
  flip = next_flip(from, home)
  [flip] + find(from.flipped(flip), home)
}

proof fn a_flip_gains_at_most_one(from: Chord, home: Chord, flip: Flip) {
  claim distance(from, home) <= distance(from.flipped(flip), home) + 1
}

// `find` takes exactly `distance` flips, and no other list of flips gets home in fewer.
pub proof fn no_way_home_is_shorter(from: Chord, home: Chord, other_way: [Flip]) {
  require destination(from, other_way) == home
  claim distance(from, home) <= other_way.size

  if other_way.size > 0 {
    // The first flip gets at most one nearer, and the same argument covers the rest.
    a_flip_gains_at_most_one(from, home, other_way[0])
    no_way_home_is_shorter(from.flipped(other_way[0]), home, other_way[1..])
  }
}
