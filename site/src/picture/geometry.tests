expect outline(corners_of(wall.c_major)) == "0,0 78,-135 156,0"
expect center_of(wall.c_major.flipped(:parallel)) == Point { x: 78, y: 45 }

expect Extent.covering(close_reach) == Extent { columns: 5, floors: 4 }

// The close view, and a view of any other size.
fn each_reach(wide: u8, high: u8) -> Point {
  each(close_reach, Point { x: 7 * Int(wide), y: 4 * Int(high) })
}

test "every window in view is drawn, wherever the camera is" (x: i16, y: i16, wide: u8, high: u8) {
  (camera, reach) = (Point { x: Int(x) / 16, y: Int(y) / 16 }, each_reach(wide, high))
  drawn = apartments_around(camera, Extent.covering(reach))
  for floor in -25..25 {
    for column in -40..40 {
      place = place_of(Apartment { column, floor })
      is_near = (place.x - camera.x).abs() < reach.x + column_width
        and (place.y - camera.y).abs() < reach.y + floor_height
      if is_near { expect drawn.has(Apartment { column, floor }) }
    }
  }
}

test "a glide begins with every window in view still drawn" (
  x: i16,
  y: i16,
  across: i8,
  down: i8,
  wide: u8,
  high: u8,
) {
  from = Point { x: Int(x) / 32, y: Int(y) / 32 }
  to = Point { x: from.x + 3 * Int(across), y: from.y + 3 * Int(down) }
  if not can_glide(from, to) { return }
  reach = each_reach(wide, high)
  drawn = apartments_around(to, Extent.covering(reach))
  for window in apartments_around(from, Extent.covering(reach)) {
    // A window reaches 29 to each side of its place, and 43 above and below.
    place = place_of(window)
    is_in_view = (place.x - from.x).abs() < reach.x + 29 and (place.y - from.y).abs() < reach.y + 43
    if is_in_view { expect drawn.has(window) }
  }
}

test "the camera glides after a flip, and never jumps" (lit: Triangle, flip: Flip, x: i8, y: i8) {
  near = Triangle {
    ..lit,
    root: Apartment { column: lit.root.column % 9, floor: lit.root.floor % 9 },
  }

  light = center_of(near)
  camera = follow(Point { x: light.x + x, y: light.y + y }, light)
  expect can_glide(camera, follow(camera, center_of(near.flipped(flip))))
}
