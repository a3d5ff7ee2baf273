fn triangle_at(column: Int, floor: Int, quality: Quality) -> Triangle {
  Triangle { root: Apartment { column, floor }, quality }
}

test "the six windows round C are G, E, A, F, A♭ and E♭" {
  c = Apartment { column: 0, floor: 0 }
  steps = [(1, 0), (0, 1), (-1, 1), (-1, 0), (0, -1), (1, -1)]
  expect steps.map(((columns, floors)) => c.moved(columns, floors).note()) == [7, 4, 9, 5, 8, 3]
}

test "C major flips down to C minor, right to E minor and left to A minor" {
  expect Flip.all.map(flip => c_major.flipped(flip))
    == [triangle_at(0, 0, :minor), triangle_at(0, 1, :minor), triangle_at(-1, 1, :minor)]
}

test "a path across the wall ends on its target" (
  column: i8,
  floor: i8,
  from: Quality,
  to: Quality,
) {
  target = triangle_at(column, floor, to)
  start = triangle_at(2, -1, from)
  var here = start
  for flip in start.path_to(target) { here = here.flipped(flip) }
  expect here == target
}

expect triangle_at(0, 0, :major).path_to(triangle_at(1, 0, :major)) == [:leading_tone, :relative]
