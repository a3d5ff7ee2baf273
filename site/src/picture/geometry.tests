expect outline(corners_of(wall.c_major)) == "0,0 78,-135 156,0"
expect center_of(wall.c_major.flipped(:parallel)) == Point { x: 78, y: 45 }

test "every window in view is drawn, wherever the camera is" (x: i16, y: i16) {
  camera = Point { x: Int(x) / 16, y: Int(y) / 16 }
  drawn = apartments_around(camera)
  for floor in -25..25 {
    for column in -35..35 {
      place = place_of(Apartment { column, floor })
      is_near = (place.x - camera.x).abs() < view_width / 2 + column_width
        and (place.y - camera.y).abs() < view_height / 2 + floor_height
      if is_near { expect drawn.has(Apartment { column, floor }) }
    }
  }
}
