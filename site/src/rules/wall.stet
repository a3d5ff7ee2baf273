// The endless wall of windows, and the triangles that they make. Musicians call it the Tonnetz.
import ./chord { Chord, Flip, Quality }
import ./note { Note }

// Each floor's columns begin half a window to the right of those on the floor below.
pub data Apartment { column: Int, floor: Int }

// A step to the right rises by a fifth, and a step up and to the right by a major third.
pub fn Apartment.note(self) -> Note {
  claim result == (7 * @column + 4 * @floor).floor_mod(12)

  note.wrap(7 * note.wrap(@column) + 4 * note.wrap(@floor))
}

fn Apartment.moved(self, columns: Int, floors: Int) -> Apartment {
  Apartment { column: @column + columns, floor: @floor + floors }
}

// The root is at the left end of the level edge. A major triangle points up, and a minor one down.
pub data Triangle { root: Apartment, quality: Quality }

pub const c_major = Triangle { root: Apartment { column: 0, floor: 0 }, quality: :major }

// The windows of the root, the third and the fifth.
pub fn Triangle.corners(self) -> [Apartment; 3] {
  third = if @quality == :major { @root.moved(0, 1) } else { @root.moved(1, -1) }
  [@root, third, @root.moved(1, 0)]
}

pub fn Triangle.chord(self) -> Chord { Chord { root: @root.note(), quality: @quality } }

pub proof fn a_triangles_windows_sing_its_chord(triangle: Triangle) {
  claim every i in 0..3 { triangle.corners()[i].note() == triangle.chord().notes()[i] }
}

pub fn Triangle.flipped(self, flip: Flip) -> Triangle {
  claim result.chord() == @chord().flipped(flip)
  claim lines_apart(self, result) == 1

  root = match (@quality, flip) {
    (_, :parallel) => @root
    (:major, :leading_tone) => @root.moved(0, 1)
    (:minor, :leading_tone) => @root.moved(0, -1)
    (:major, :relative) => @root.moved(-1, 1)
    (:minor, :relative) => @root.moved(1, -1)
  }

  Triangle { root, quality: @quality.opposite() }
}

pub proof fn a_flip_keeps_two_windows(before: Triangle, flip: Flip) {
  claim if before.corners() returns lit and before.flipped(flip).corners() returns lit_next {
    lit.count(corner => lit_next.has(corner)) == 2
  }
}

// The window that a flip leaves behind.
pub fn Triangle.leaving_corner(self, flip: Flip) -> Apartment {
  claim @corners().has(result) and not @flipped(flip).corners().has(result)

  @corners()[chord.leaving_position(@quality, flip)]
}

// The edges of the triangles make three sets of parallel lines, and a flip crosses just one line.
pub spec fn lines_apart(a: Triangle, b: Triangle) -> Int {
  (columns, floors) = (b.root.column - a.root.column, b.root.floor - a.root.floor)
  levels = floors - Int(b.quality == :minor) + Int(a.quality == :minor)
  max(columns, -columns) + max(columns + floors, -columns - floors) + max(levels, -levels)
}

pub fn Triangle.lines_between(self, other: Triangle) -> Int {
  claim result == lines_apart(self, other)
  claim result >= 0 and (result == 0) == (self == other)

  (columns, floors) = (other.root.column - @root.column, other.root.floor - @root.floor)
  columns.abs() + (columns + floors).abs() + (other.lower_floor() - @lower_floor()).abs()
}

fn Triangle.lower_floor(self) -> Int {
  if @quality == :major { @root.floor } else { @root.floor - 1 }
}

// The next flip on a shortest path across the wall, or none on arrival.
pub fn Triangle.flip_toward(self, target: Triangle) -> Flip? {
  claim (result is none) == (self == target)
  claim if result is some(flip) {
    @flipped(flip).lines_between(target) == @lines_between(target) - 1
  }

  if self == target { return none }
  lines = @lines_between(target)
  if @flipped(:parallel).lines_between(target) < lines { return :parallel }
  if @flipped(:leading_tone).lines_between(target) < lines { return :leading_tone }
  :relative
}

// The triangle that these flips end on.
pub spec fn destination(from: Triangle, flips: [Flip]) -> Triangle {
  first = flips.first() else return from
  destination(from.flipped(first), flips[1..])
}

proof fn one_more_flip(from: Triangle, flips: [Flip], last: Flip) {
  claim destination(from, flips + [last]) == destination(from, flips).flipped(last)

  if flips.size > 0 { one_more_flip(from.flipped(flips[0]), flips[1..], last) }
}

pub fn Triangle.path_to(self, target: Triangle) -> List<Flip> {
  claim destination(self, result) == target
  claim result.size == lines_apart(self, target)
  claim terminates

  var here = self, path = List<Flip>()
  while here.flip_toward(target) is some(flip) {
    invariant destination(self, path) == here
    invariant path.size + lines_apart(here, target) == lines_apart(self, target)
    decreases lines_apart(here, target)

    proof one_more_flip(self, path, flip)
    path.push(flip)
    here = here.flipped(flip)
  }

  path
}

pub type Edge = left | level | right

// A triangle that points down is the mirror image of one that points up, so L and R change sides.
pub table flip_over(quality: Quality, edge: Edge) -> Flip {
  _      | :level => :parallel
  :major | :left  => :relative
  :major | :right => :leading_tone
  :minor | :left  => :leading_tone
  :minor | :right => :relative
}
