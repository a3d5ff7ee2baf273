// Where things are in the picture of the wall. As in SVG, y grows downward.
import ../rules/chord { Flip }
import ../rules/wall { Apartment, Triangle }

// These make the triangles almost exactly equilateral.
pub const column_width = 156
pub const floor_height = 135

pub data Point { x: Int, y: Int }

// How far the close view reaches each way from its middle. That's enough to take in a namesake of
// the lit chord, but a small screen zooms in from it.
pub const close_reach = Point { x: 575, y: 402 }

pub fn Point.plus(self, other: Point) -> Point { Point { x: @x + other.x, y: @y + other.y } }

pub fn Point.translation(self) -> Text { "translate({@x} {@y})" }

// The value of a polygon's or a polyline's `points`.
pub fn outline(points: [Point]) -> Text { points.map(point => "{point.x},{point.y}").join(" ") }

pub fn place_of(apartment: Apartment) -> Point {
  Point {
    x: apartment.column * column_width + apartment.floor * column_width / 2,
    y: -apartment.floor * floor_height,
  }
}

pub fn corners_of(triangle: Triangle) -> List<Point> { triangle.corners().map(place_of) }

fn middle(points: [Point]) -> Point {
  Point { x: points.sum(it => it.x) / points.size, y: points.sum(it => it.y) / points.size }
}

pub fn center_of(triangle: Triangle) -> Point {
  claim result.x == place_of(triangle.root).x + 78
  claim result.y == place_of(triangle.root).y + if triangle.quality == :major { -45 } else { 45 }

  middle(corners_of(triangle))
}

// The middle of the edge that a flip turns the triangle over.
pub fn hinge_of(triangle: Triangle, flip: Flip) -> Point {
  middle([center_of(triangle), center_of(triangle.flipped(flip))])
}

// How many degrees clockwise of level that edge is.
pub table hinge_angle(flip: Flip) -> Int {
  :parallel     => 0
  :leading_tone => 60
  :relative     => -60
}

// How far the light may stray from the middle of the view.
pub const slack = Point { x: 78, y: 90 }

// Moves the camera just far enough to keep up with the light.
pub fn follow(camera: Point, light: Point) -> Point {
  claim (result.x - light.x).abs() <= slack.x and (result.y - light.y).abs() <= slack.y

  Point {
    x: camera.x.clamp(light.x - slack.x, light.x + slack.x),
    y: camera.y.clamp(light.y - slack.y, light.y + slack.y),
  }
}

// A longer glide would start on a part of the wall that's no longer drawn.
const longest_glide = Point { x: 3 * column_width / 2, y: floor_height }

pub fn can_glide(from: Point, to: Point) -> Bool {
  (to.x - from.x).abs() <= longest_glide.x and (to.y - from.y).abs() <= longest_glide.y
}

// How far a window reaches from its place.
const window_reach = Point { x: 29, y: 43 }

// How many columns and floors are drawn on each side of the middle one.
pub data Extent { columns: Int, floors: Int }

// `reach` is how far the view goes each way from the camera. More than that is drawn, so that it
// stays full while the camera glides.
pub fn Extent.covering(reach: Point) -> Extent {
  Extent {
    columns: (reach.x + window_reach.x + longest_glide.x + column_width / 2) / column_width,
    floors: (reach.y + window_reach.y + longest_glide.y + floor_height / 2) / floor_height,
  }
}

// The apartments to draw.
pub fn apartments_around(camera: Point, extent: Extent) -> List<Apartment> {
  middle_floor = (floor_height / 2 - camera.y).floor_div(floor_height)
  var apartments = List<Apartment>()
  for floor in middle_floor - extent.floors..=middle_floor + extent.floors {
    middle_column = (camera.x - (floor - 1) * column_width / 2).floor_div(column_width)
    for column in middle_column - extent.columns..=middle_column + extent.columns {
      apartments.push(Apartment { column, floor })
    }
  }

  apartments
}
