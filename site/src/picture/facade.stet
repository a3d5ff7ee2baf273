// The picture of the wall, from the bricks at the back to the labels at the front.
import ../player
import ../rules/chord { Quality }
import ../rules/wall { Apartment, Triangle }
import ./geometry { Point, view_height, view_width }
import ./windows { ApartmentWindow, Halo, Light }

live apartments = geometry.apartments_around(player.camera)

live triangles =
  @apartments.flat_map(root => Quality.all.map(quality => Triangle { root, quality }))

fn light_in(apartment: Apartment) -> Light {
  lit = player.lit else return :dark
  if lit.corners().has(apartment) { return :singing }
  if lit.chord().has(apartment.note()) { :glowing } else { :dark }
}

pub view Facade() {
  <svg
    class="facade"
    viewBox="{-view_width / 2} {-view_height / 2} {view_width} {view_height}"
    preserveAspectRatio="xMidYMid slice"
    role="img"
    aria-label="An apartment wall at night, with a note in each window"
  >
    <defs><BrickPattern/><windows.Gradients/></defs>
    <g class="world" style.translate="{-player.camera.x}px {-player.camera.y}px">
      <Bricks camera={player.camera}/>
      for apartment in @apartments key apartment {
        <Halo apartment={apartment} light={light_in(apartment)}/>
      }
      for triangle in @triangles key triangle { <Tile triangle={triangle}/> }
      for apartment in @apartments key apartment {
        <ApartmentWindow apartment={apartment} light={light_in(apartment)}/>
      }
    </g>
  </svg>
}

view BrickPattern() {
  <pattern id="bricks" width="156" height="54" patternUnits="userSpaceOnUse">
    <rect class="mortar" width="156" height="54"/>
    for row in 0..6 {
      for brick in 0..7 {
        <rect
          class="brick-{(brick % 6 * (row + 2) + row * row) % 7 % 3}"
          x={brick * 26 - row % 2 * 13}
          y={row * 9}
          width="25"
          height="8"
        />
      }
    }
  </pattern>
}

view Bricks(camera: Point) {
  <rect
    x={camera.x - view_width}
    y={camera.y - view_height}
    width={2 * view_width}
    height={2 * view_height}
    fill="url(#bricks)"
  />
}

// The bricks between three windows, which are what someone clicks to choose that chord.
view Tile(triangle: Triangle) {
  center = geometry.center_of(triangle)

  <g
    class="tile"
    data-at="{triangle.root.column},{triangle.root.floor},{triangle.quality.name}"
    on.click={player.choose(triangle)}
  >
    <polygon points={geometry.outline(geometry.corners_of(triangle))}/>
    <text x={center.x} y={center.y + 5}>{triangle.chord().symbol()}</text>
  </g>
}
