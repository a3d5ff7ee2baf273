// The bricks and ledges behind the windows.
import ./geometry { Extent, Point, column_width, floor_height }

pub view Patterns() {
  <pattern id="bricks" width="156" height="54" patternUnits="userSpaceOnUse">
    <rect class="mortar" width="156" height="54"/>
    for row in 0..6 {
      for brick in 0..7 {
        shade = (brick % 6 * (row + 2) + row * row) % 7 % 3
        <rect
          class="brick-{shade}"
          x={brick * 26 - row % 2 * 13}
          y={row * 9}
          width="25"
          height="8"
        />
      }
    }
  </pattern>
  <pattern id="ledges" width="78" height={floor_height} patternUnits="userSpaceOnUse">
    <rect class="ledge" y="64" width="77" height="6"/>
    <rect class="ledge-shadow" y="70" width="78" height="4"/>
  </pattern>

  // Unlit bulbs are strung along the triangles' edges.
  <pattern id="bulbs" width="156" height={2 * floor_height} patternUnits="userSpaceOnUse">
    <path
      class="unlit"
      d="M 0 0 H 156 M 0 135 H 156 M 0 270 H 156 M 0 0 L 156 270 M 156 0 L 0 270"
    />
  </pattern>
}

pub view Bricks(camera: Point, extent: Extent) {
  (width, height) =
    ((2 * extent.columns + 4) * column_width, (2 * extent.floors + 4) * floor_height)
  (x, y) = (camera.x - width / 2, camera.y - height / 2)

  <rect x={x} y={y} width={width} height={height} fill="url(#bricks)"/>
  <rect x={x} y={y} width={width} height={height} fill="url(#ledges)"/>
  <rect x={x} y={y} width={width} height={height} fill="url(#bulbs)"/>
}
