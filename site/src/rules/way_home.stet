// The shortest ways from any chord to any other, and which of them is offered.
import ./chord { Chord, Flip }
import ./note { Note }

// How many flips a chord is from C major. The claims below fail if any entry is wrong.
table flips_from_c_major(quality: chord.Quality, root: Note) -> Int {
  :major | 0                          => 0
  :minor | 0 or 4 or 9                => 1
  :major | 3 or 4 or 5 or 7 or 8 or 9 => 2
  :minor | 10                         => 5
  :minor | _                          => 3
  :major | _                          => 4
}

// Harmony looks the same from every major chord, and like its mirror image from every minor one.
pub fn distance(from: Chord, home: Chord) -> Int {
  claim 0 <= result <= 5
  claim (result == 0) == (from == home)

  match home.quality {
    :major => flips_from_c_major(from.quality, note.wrap(from.root - home.root))
    :minor => flips_from_c_major(from.quality.opposite(), note.wrap(home.root - from.root))
  }
}

// The chord that these flips end on.
pub spec fn destination(from: Chord, flips: [Flip]) -> Chord {
  first = flips.first() else return from
  destination(from.flipped(first), flips[1..])
}

// How many of the chords that these flips lead to have been heard.
pub spec fn repeats_along(from: Chord, flips: [Flip], heard: Set<Chord>) -> Int {
  claim 0 <= result <= flips.size

  first = flips.first() else return 0
  Int(heard.has(from.flipped(first))) + repeats_along(from.flipped(first), flips[1..], heard)
}

// At the first flip where the ways differ, if there is one, P comes before L, and L before R.
spec fn wins_a_tie(way: [Flip], rival: [Flip]) -> Bool {
  (some(ours), some(theirs)) = (way.first(), rival.first()) else return true
  if ours == theirs {
    wins_a_tie(way[1..], rival[1..])
  } else {
    ours == :parallel or theirs == :relative
  }
}

spec fn is_shortest(from: Chord, home: Chord, way: [Flip]) -> Bool {
  destination(from, way) == home and way.size == distance(from, home)
}

spec fn is_preferred(from: Chord, heard: Set<Chord>, way: [Flip], rival: [Flip]) -> Bool {
  (ours, theirs) = (repeats_along(from, way, heard), repeats_along(from, rival, heard))
  ours < theirs or (ours == theirs and wins_a_tie(way, rival))
}

// This is the rule that the claims hold the code to.
pub spec fn is_best(from: Chord, home: Chord, heard: Set<Chord>, way: [Flip]) -> Bool {
  is_shortest(from, home, way) and every rival: List<Flip> {
    if is_shortest(from, home, rival) { is_preferred(from, heard, way, rival) }
  }
}

// Whether the way's first flip is one of the first `count` of P, L and R.
spec fn begins_among(count: Int, way: [Flip]) -> Bool { way.size > 0 and Int(way[0]) < count }

fn is_nearer(next: Chord, from: Chord, home: Chord) -> Bool {
  distance(next, home) < distance(from, home)
}

// A way home, and how many of the chords that it leads to have been heard.
pub data Way { flips: List<Flip>, repeats: Int }

// Of the shortest ways, this finds the one with the fewest repeats. P wins a tie, and then L.
pub fn find(from: Chord, home: Chord, heard: Set<Chord>) -> Way {
  claim is_best(from, home, heard, result.flips)
  claim result.repeats == repeats_along(from, result.flips, heard)
  decreases distance(from, home)

  var best: Way? = none
  for tried, flip in Flip.all {
    invariant if best is some(way) {
      is_shortest(from, home, way.flips)
        and way.repeats == repeats_along(from, way.flips, heard)
        and begins_among(tried, way.flips)
    } else {
      every other: Flip {
        Int(other) >= tried or not is_nearer(from.flipped(other), from, home)
      }
    }

    invariant every rival: List<Flip> {
      if is_shortest(from, home, rival) and begins_among(tried, rival) {
        best is some(way) and is_preferred(from, heard, way.flips, rival)
      }
    }

    proof a_flip_gains_at_most_one(from, home, flip)
    prove every rival: List<Flip> {
      if is_shortest(from, home, rival) and rival.first() == flip {
        is_nearer(from.flipped(flip), from, home)
          and is_shortest(from.flipped(flip), home, rival[1..])
      }
    } by {
      the_rest_is_shortest(from, home, rival)
    }

    next = from.flipped(flip)
    if not is_nearer(next, from, home) { continue }
    rest = find(next, home, heard)
    repeats = Int(heard.has(next)) + rest.repeats
    if best is some(rival) and rival.repeats <= repeats { continue }
    best = Way { flips: [flip] + rest.flips, repeats }
  }

  // Only from home does no flip get nearer.
  best else Way { flips: [], repeats: 0 }
}

proof fn a_flip_gains_at_most_one(from: Chord, home: Chord, flip: Flip) {
  claim distance(from, home) <= distance(from.flipped(flip), home) + 1
}

// `find` takes exactly `distance` flips, and no other list of flips gets home in fewer.
pub proof fn no_way_home_is_shorter(from: Chord, home: Chord, other_way: [Flip]) {
  require destination(from, other_way) == home
  claim distance(from, home) <= other_way.size

  if other_way.size > 0 {
    // The first flip gets at most one nearer, and the same argument covers the rest.
    a_flip_gains_at_most_one(from, home, other_way[0])
    no_way_home_is_shorter(from.flipped(other_way[0]), home, other_way[1..])
  }
}

proof fn the_rest_is_shortest(from: Chord, home: Chord, way: [Flip]) {
  require is_shortest(from, home, way) and way.size > 0
  claim is_shortest(from.flipped(way[0]), home, way[1..])

  a_flip_gains_at_most_one(from, home, way[0])
  no_way_home_is_shorter(from.flipped(way[0]), home, way[1..])
}

pub proof fn the_rest_is_best(from: Chord, home: Chord, heard: Set<Chord>, way: List<Flip>) {
  require is_best(from, home, heard, way) and way.size > 0

  spec next = from.flipped(way[0])
  claim is_best(next, home, heard, way[1..])

  // A better way on from the next chord would have made a better way from this one.
  the_rest_is_shortest(from, home, way)
  prove every rival: List<Flip> {
    if is_shortest(next, home, rival) { is_preferred(next, heard, way[1..], rival) }
  } by {
    prove is_shortest(from, home, [way[0]] + rival)
  }
}

// A shortest way meets only chords that are nearer to home, so no others bear on the choice.
pub spec fn agree_ahead(from: Chord, home: Chord, heard: Set<Chord>, other: Set<Chord>) -> Bool {
  every sung: Chord {
    if is_nearer(sung, from, home) { heard.has(sung) == other.has(sung) }
  }
}

pub proof fn only_one_way_is_best(
  from: Chord,
  home: Chord,
  heard: Set<Chord>,
  way: List<Flip>,
  other_heard: Set<Chord>,
  other_way: List<Flip>,
) {
  require is_best(from, home, heard, way) and is_best(from, home, other_heard, other_way)
  require agree_ahead(from, home, heard, other_heard)
  claim way == other_way

  // Neither way has more repeats than the other, so each has to win the tie.
  the_repeats_agree(from, home, heard, other_heard, way)
  the_repeats_agree(from, home, heard, other_heard, other_way)
  a_tie_has_one_winner(way, other_way)
}

proof fn the_repeats_agree(
  from: Chord,
  home: Chord,
  heard: Set<Chord>,
  other: Set<Chord>,
  way: [Flip],
) {
  require is_shortest(from, home, way) and agree_ahead(from, home, heard, other)
  claim repeats_along(from, way, heard) == repeats_along(from, way, other)

  if way.size > 0 {
    the_rest_is_shortest(from, home, way)
    the_repeats_agree(from.flipped(way[0]), home, heard, other, way[1..])
  }
}

proof fn a_tie_has_one_winner(way: [Flip], rival: [Flip]) {
  require way.size == rival.size
  claim if wins_a_tie(way, rival) and wins_a_tie(rival, way) { way == rival }

  if way.size > 0 { a_tie_has_one_winner(way[1..], rival[1..]) }
}
