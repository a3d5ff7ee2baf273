expect outline(corners_of(wall.c_major)) == "0,0 78,-135 156,0"
expect center_of(wall.c_major.flipped(:parallel)) == Point { x: 78, y: 45 }

test "every window in view is drawn, wherever the camera is" (x: i16, y: i16) {
  camera = Point { x: Int(x) / 16, y: Int(y) / 16 }
  drawn = apartments_around(camera)
  for floor in -25..25 {
    for column in -35..35 {
      place = place_of(Apartment { column, floor })
      is_near = (place.x - camera.x).abs() < view_width / 2 + column_width
        and (place.y - camera.y).abs() < view_height / 2 + floor_height
      if is_near { expect drawn.has(Apartment { column, floor }) }
    }
  }
}

test "a glide begins with every window in view still drawn" (x: i16, y: i16, across: i8, down: i8) {
  from = Point { x: Int(x) / 32, y: Int(y) / 32 }
  to = Point { x: from.x + 3 * Int(across), y: from.y + 3 * Int(down) }
  if not can_glide(from, to) { return }
  drawn = apartments_around(to)
  for window in apartments_around(from) {
    // A window reaches 29 to each side of its place, and 43 above and below.
    place = place_of(window)
    is_in_view = (place.x - from.x).abs() < view_width / 2 + 29
      and (place.y - from.y).abs() < view_height / 2 + 43
    if is_in_view { expect drawn.has(window) }
  }
}

test "the camera glides after a flip, and never cuts" (lit: Triangle, flip: Flip, x: i8, y: i8) {
  near = Triangle {
    ..lit,
    root: Apartment { column: lit.root.column % 9, floor: lit.root.floor % 9 },
  }

  light = center_of(near)
  camera = follow(Point { x: light.x + x, y: light.y + y }, light)
  expect can_glide(camera, follow(camera, center_of(near.flipped(flip))))
}
