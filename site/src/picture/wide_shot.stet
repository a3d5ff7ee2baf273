// What the wide shot takes in. It's centered on the light, and is the same for every chord.
import ../rules/walk { Walk, no_path_is_shorter }
import ../rules/wall { Apartment, Triangle }
import ../rules/way_home
import ./geometry { Point }

// How far the shot reaches from the light, each way. The tall bounds take in the namesakes that are
// three floors up or down, and the flat ones those that are further off to the sides. A way home of
// five flips can end 315 above or below the light, and that sets the flat ones' height.
pub table Bounds | reach: Point {
  tall           | Point { x: 360, y: 410 }
  flat           | Point { x: 590, y: 345 }
}

// The stage, in pixels. Its room is the height that's left for the bounds, with the controls
// above it and the subtitles below.
pub data Stage { width: Int, above: Int, room: Int, below: Int } where width > 0 and room > 0

// On a large screen the flat bounds would hardly differ from the close view. But on a short stage,
// the tall ones would make the windows too small to tap.
pub fn Stage.bounds(self) -> Bounds {
  if @room < 300 and 2 * @width > 3 * @room { :flat } else { :tall }
}

// How far the wall shows from the light, since it goes on past the bounds to the stage's edges.
pub fn Stage.reach(self) -> Point {
  Point { x: @half_on_wall(@width), y: @half_on_wall(@room + 2 * max(@above, @below)) }
}

// Half of the length of wall that these pixels show, when the bounds just fit their room.
fn Stage.half_on_wall(self, pixels: Int) -> Int {
  fitted = @bounds().reach
  max((pixels * fitted.x).ceil_div(@width), (pixels * fitted.y).ceil_div(@room))
}

// Whether something that goes this far each way from its place is all inside the bounds.
spec fn Bounds.take_in(self, lit: Triangle, place: Point, across: Int, down: Int) -> Bool {
  light = geometry.center_of(lit)
  max(place.x - light.x, light.x - place.x) + across <= @reach.x
    and max(place.y - light.y, light.y - place.y) + down <= @reach.y
}

// The columns and floors from a singer to the namesake that's across the light from them.
spec fn Bounds.offset_to_namesake(self, lit: Triangle, singer: Apartment) -> (Int, Int) {
  is_low = singer.floor == lit.root.floor - Int(lit.quality == :minor)
  is_rightmost = singer.column == lit.root.column + 1 and singer.floor == lit.root.floor
  match self {
    :tall => if is_low { (0, 3) } else { (0, -3) }
    :flat => if is_rightmost { (-4, 1) } else { (4, -1) }
  }
}

// A window goes 29 to each side of its place, and 43 above and below.
pub proof fn a_singer_and_a_namesake_are_in_bounds(
  bounds: Bounds,
  lit: Triangle,
  singer: Apartment,
  other: Apartment,
) {
  require lit.corners().has(singer)
  require (other.column - singer.column, other.floor - singer.floor)
    == bounds.offset_to_namesake(lit, singer)
  claim other.note() == singer.note()
  claim not lit.corners().has(other)
  claim bounds.take_in(lit, geometry.place_of(singer), 29, 43)
  claim bounds.take_in(lit, geometry.place_of(other), 29, 43)
}

// A house, which is the largest sign, goes 27 each way.
pub proof fn the_way_home_is_in_bounds(bounds: Bounds, walk: Walk, step: Int) {
  spec way = walk.walk_home()

  require 0 <= step < way.triangles.size

  claim bounds.take_in(walk.here(), geometry.center_of(way.triangles[step]), 27, 27)

  no_path_is_shorter(way, step)

  // Any four flips stay inside. Five might not, unless they lead to the furthest chord.
  if step == 5 {
    the_furthest_chord_is_in_bounds(bounds, walk.here(), way.triangles[5])
  }
}

proof fn the_furthest_chord_is_in_bounds(bounds: Bounds, lit: Triangle, home: Triangle) {
  require way_home.distance(lit.chord(), home.chord()) == 5
  require wall.lines_apart(lit, home) <= 5
  claim bounds.take_in(lit, geometry.center_of(home), 27, 27)

  // Its root is a tone away.
  (columns, floors) = (home.root.column - lit.root.column, home.root.floor - lit.root.floor)
  prove (7 * columns + 4 * floors).floor_mod(12) == if lit.quality == :major { 10 } else { 2 }

  // Only three such triangles are within five flips.
  prove if lit.quality == :major {
    (columns, floors) is (-2, 0) | (2, -1) | (-2, 3)
  } else {
    (columns, floors) is (2, 0) | (-2, 1) | (2, -3)
  }
}
