// A walk is a triangle that was lit, and all the flips since. Each of its triangles is a frame of
// the film. A frame's number is always called its step, and the first is step 0.
import ./chord { Chord, Flip }
import ./timing { Length, Tempo }
import ./wall { Triangle }
import ./way_home

pub type Walk {
  pub readonly triangles: List<Triangle>,
  pub readonly flips: List<Flip>,
  // Each frame has one.
  pub readonly lengths: List<Length>,
  pub readonly tempo: Tempo,
}
  claim @triangles.size == @flips.size + 1 and @lengths.size == @triangles.size
  claim @lengths[0] != :passing and @lengths[@flips.size] != :passing
  // The light never jumps: each triangle is a flip of the one before.
  claim every i in 0..@flips.size { @triangles[i + 1] == @triangles[i].flipped(@flips[i]) }
  claim every i in 0..@flips.size { wall.lines_apart(@triangles[i], @triangles[i + 1]) == 1 }
  claim every i in 0..@flips.size {
    @triangles[i + 1].chord() == @triangles[i].chord().flipped(@flips[i])
  }

pub fn Walk.new(start: Triangle) -> Walk {
  claim result.triangles == [start] and result.lengths == [:one] and result.tempo == 60

  Walk { triangles: [start], flips: [], lengths: [:one], tempo: timing.usual_tempo }
}

pub fn Walk.along(start: Triangle, flips: [Flip]) -> Walk {
  claim result.flips == flips and result.start() == start
  claim result.here().chord() == way_home.destination(start.chord(), flips)

  var walk = Walk(start)
  for flip in flips { walk.flip(flip) }
  proof the_rest_leads_here(walk, 0)
  walk
}

pub fn Walk.flip(edit self, flip: Flip) {
  claim @flips == old @flips + [flip] and @start() == old @start()
  claim @lengths == old @lengths + [:one] and @tempo == old @tempo

  @triangles.push(@here().flipped(flip))
  @flips.push(flip)
  @lengths.push(:one)
}

pub fn Walk.allows(self, step: Int, length: Length) -> Bool {
  if length == :passing { 0 < step < @flips.size } else { 0 <= step <= @flips.size }
}

// Returns false if there's no such frame, or it can't have that length.
pub fn Walk.set_length(edit self, step: Int, length: Length) -> ignorable Bool {
  claim result == old @allows(step, length)
  claim @lengths == if result { (old @lengths).with_item_at(step, length) } else { old @lengths }
  claim @triangles == old @triangles and @flips == old @flips and @tempo == old @tempo

  if not @allows(step, length) { return false }
  @lengths[step] = length
  true
}

pub fn Walk.set_tempo(edit self, tempo: Tempo) { @tempo = tempo }

// The walk as far as this step. A walk can't end on a passing frame, so that gets one beat.
pub fn Walk.up_to(self, step: Int) -> Walk {
  require 0 <= step <= @flips.size
  claim result.flips.size == step and result.is_part_of(self)

  var lengths: List<Length> = @lengths[..step + 1]
  if lengths[step] == :passing { lengths[step] = :one }
  Walk { triangles: @triangles[..step + 1], flips: @flips[..step], lengths, tempo: @tempo }
}

// The walk as far as this step, and then one flip. That frame isn't the last, so it can be passing.
pub fn Walk.branch(self, step: Int, flip: Flip) -> Walk {
  require 0 <= step <= @flips.size
  claim result.flips == @flips[..step] + [flip] and result.start() == @start()
  claim result.here() == @triangles[step].flipped(flip)
  claim result.lengths == @lengths[..step + 1] + [:one] and result.tempo == @tempo

  var branched = @up_to(step)
  branched.flip(flip)
  branched.lengths[step] = @lengths[step]
  branched
}

pub spec fn Walk.is_part_of(self, whole: Walk) -> Bool {
  step = @flips.size
  step <= whole.flips.size
    and @triangles == whole.triangles[..step + 1]
    and @flips == whole.flips[..step]
    and @tempo == whole.tempo
    and @lengths[..step] == whole.lengths[..step]
    and @lengths[step] == if whole.lengths[step] == :passing { :one } else { whole.lengths[step] }
}

pub fn Walk.start(self) -> Triangle { @triangles[0] }

pub fn Walk.here(self) -> Triangle {
  claim result == @triangles.last()

  @triangles[@flips.size]
}

pub fn Walk.chord_at(self, step: Int) -> Chord { @triangles[step].chord() }

// From any step's chord, the flips that come after it lead to the chord that's lit.
proof fn the_rest_leads_here(walk: Walk, step: Int) {
  require 0 <= step <= walk.flips.size
  claim way_home.destination(walk.triangles[step].chord(), walk.flips[step..])
    == walk.here().chord()
  decreases walk.flips.size - step

  if step < walk.flips.size { the_rest_leads_here(walk, step + 1) }
}

// `path_to` takes a flip for each line between two triangles, and no walk does it in fewer.
pub proof fn no_path_is_shorter(rival: Walk, steps: Int) {
  require 0 <= steps <= rival.flips.size
  claim wall.lines_apart(rival.triangles[0], rival.triangles[steps]) <= steps

  if steps > 0 { no_path_is_shorter(rival, steps - 1) }
}

// A flip, and the triangle that it was made from.
pub data Move { from: Triangle, flip: Flip }

pub fn Move.to(self) -> Triangle { @from.flipped(@flip) }

// This is none unless the two triangles are lit and share an edge.
pub fn move_between(origin: Triangle?, target: Triangle?) -> Move? {
  claim if result is some(move) { origin == move.from and target == move.to() }
  claim if result is none and origin is some(from) and target is some(to) {
    from == to or wall.lines_apart(from, to) > 1
  }

  (from, to) = (try origin, try target)
  if from.lines_between(to) > 1 { return none }
  Move { from, flip: try from.flip_toward(to) }
}

// Home is a chord and not a place, so any triangle that sings it will do.
pub fn Walk.home(self) -> Chord { @start().chord() }

pub fn Walk.way_home(self) -> List<Flip> {
  claim way_home.destination(@chord_at(@flips.size), result) == @chord_at(0)
  claim result.size == way_home.distance(@chord_at(@flips.size), @chord_at(0))
  claim way_home.is_best(@chord_at(@flips.size), @chord_at(0), @heard(), result)

  way_home.find(@here().chord(), @home(), @heard()).flips
}

// The chords that the tally counts.
fn Walk.heard(self) -> Set<Chord> {
  claim every sung: Chord { result.has(sung) == @triangles.any(it => it.chord() == sung) }

  Set.of(@visits().keys())
}

// The way home as a walk of its own, which starts where this one ends.
pub fn Walk.walk_home(self) -> Walk {
  claim result.triangles.first() == @triangles.last()
  claim result.triangles.last()?.chord() == @triangles[0].chord()
  claim result.flips == @way_home()
  claim result.flips.size == way_home.distance(@here().chord(), @home())

  Walk.along(@here(), @way_home())
}

// Nobody who sets out from the same chord can get home sooner than by the walk that's offered.
pub proof fn no_walk_home_is_shorter(walk: Walk, rival: Walk) {
  require rival.start().chord() == walk.here().chord() and rival.here().chord() == walk.home()
  claim if walk.walk_home() returns offered { offered.flips.size <= rival.flips.size }

  the_rest_leads_here(rival, 0)
  way_home.no_way_home_is_shorter(walk.here().chord(), walk.home(), rival.flips)
}

// It doesn't matter at which windows a walk began, or what its lengths and tempo are.
pub proof fn the_same_flips_give_the_same_way_home(walk: Walk, other: Walk) {
  require other.home() == walk.home() and other.flips == walk.flips
  claim walk.way_home() == other.way_home()

  the_same_flips_give_the_same_chords(walk, other, walk.flips.size)
  way_home.only_one_way_is_best(
    walk.here().chord(),
    walk.home(),
    walk.heard(),
    walk.way_home(),
    other.heard(),
    other.way_home(),
  )
}

// After a flip along the way home, the rest of it is what's offered.
pub proof fn the_way_home_holds_its_course(walk: Walk, later: Walk) {
  spec way = walk.way_home()

  require way.size > 0 and later.home() == walk.home() and later.flips == walk.flips + [way[0]]

  claim later.way_home() == way[1..]

  // The only chord that may be new to the walk is the one that's now lit.
  the_same_flips_give_the_same_chords(walk, later, walk.flips.size)
  prove later.here().chord() == walk.here().chord().flipped(way[0])
  prove every sung: Chord {
    if sung != later.here().chord() { walk.heard().has(sung) == later.heard().has(sung) }
  }

  way_home.the_rest_is_best(walk.here().chord(), walk.home(), walk.heard(), way)
  way_home.only_one_way_is_best(
    later.here().chord(),
    walk.home(),
    walk.heard(),
    way[1..],
    later.heard(),
    later.way_home(),
  )
}

proof fn the_same_flips_give_the_same_chords(walk: Walk, other: Walk, steps: Int) {
  require 0 <= steps <= min(walk.flips.size, other.flips.size)
  require other.home() == walk.home() and other.flips[..steps] == walk.flips[..steps]
  claim every step in 0..=steps { other.chord_at(step) == walk.chord_at(step) }

  if steps > 0 { the_same_flips_give_the_same_chords(walk, other, steps - 1) }
}

// The latest earlier step that had the same chord as this one, if any did.
pub fn Walk.last_heard(self, step: Int) -> Int? {
  require 0 <= step < @triangles.size
  claim (result is none) == (every i in 0..step { @chord_at(i) != @chord_at(step) })
  claim if result is some(heard) {
    0 <= heard < step
      and @chord_at(heard) == @chord_at(step)
      and (every i in heard + 1..step { @chord_at(i) != @chord_at(step) })
  }

  for earlier in reverse 0..step {
    if @chord_at(earlier) == @chord_at(step) { return earlier }
  }

  none
}

// How many times the walk has had each chord, leaving out those that it hasn't had.
pub fn Walk.visits(self) -> Map<Chord, Int> {
  claim every sung: Chord {
    (result.get(sung) else 0) == @triangles.count(it => it.chord() == sung)
  }

  claim every sung: Chord { result.has(sung) == @triangles.any(it => it.chord() == sung) }

  var counts = Map<Chord, Int>()
  for triangle in @triangles { counts.get_or_insert(triangle.chord(), 0) += 1 }
  counts
}

pub fn Walk.chords_heard(self) -> Int {
  claim result == @visits().size

  // The tally never reads "0 of 24 chords" or "25 of 24 chords".
  claim 1 <= result <= 24

  counts = @visits()

  // Each chord has its own number below 24.
  proof pigeonhole_in_range(counts.keys(), sung => 12 * Int(sung.quality) + sung.root, 0, 24)
  counts.size
}
