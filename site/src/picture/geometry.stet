// Where things are in the picture of the wall. As in SVG, y grows downward.
import ../rules/wall { Apartment, Triangle }

// These make the triangles almost exactly equilateral.
const column_width = 156
const floor_height = 135

pub const view_width = 1100
pub const view_height = 760

pub data Point { x: Int, y: Int }

pub fn Point.translation(self) -> Text { "translate({@x} {@y})" }

// The value of a polygon's or a polyline's `points`.
pub fn outline(points: [Point]) -> Text { points.map(point => "{point.x},{point.y}").join(" ") }

pub fn place_of(apartment: Apartment) -> Point {
  Point {
    x: apartment.column * column_width + apartment.floor * column_width / 2,
    y: -apartment.floor * floor_height,
  }
}

pub fn corners_of(triangle: Triangle) -> List<Point> { triangle.corners().map(place_of) }

fn middle(points: [Point]) -> Point {
  Point { x: points.sum(it => it.x) / points.size, y: points.sum(it => it.y) / points.size }
}

pub fn center_of(triangle: Triangle) -> Point { middle(corners_of(triangle)) }

// The apartments to draw. They reach past the view, so that it stays full while the camera glides.
pub fn apartments_around(camera: Point) -> List<Apartment> {
  middle_floor = (floor_height / 2 - camera.y).floor_div(floor_height)
  var apartments = List<Apartment>()
  for floor in middle_floor - 4..=middle_floor + 4 {
    middle_column = (camera.x - (floor - 1) * column_width / 2).floor_div(column_width)
    for column in middle_column - 5..=middle_column + 5 {
      apartments.push(Apartment { column, floor })
    }
  }

  apartments
}
