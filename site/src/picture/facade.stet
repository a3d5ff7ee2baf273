// The picture of the wall, from the bricks at the back to the labels at the front.
import ../player
import ../rules/chord { Quality }
import ../rules/lighting { Light }
import ../rules/wall { Apartment, Triangle }
import ./camera
import ./geometry
import ./lights { Handoff, Invitation, KeyHints, LitTriangle }
import ./masonry
import ./trail { Trail }
import ./windows { ApartmentWindow, Halo }

live apartments = geometry.apartments_around(camera.position, camera.extent)

live triangles =
  @apartments.flat_map(root => Quality.all.map(quality => Triangle { root, quality }))

fn light_in(apartment: Apartment) -> Light {
  lighting.light_in(apartment, player.lit, player.knocked)
}

pub view Facade() {
  <svg
    class="facade"
    class.waiting={player.current is none and player.knocked is none}
    style.--reach-x="{geometry.close_reach.x}"
    style.--reach-y="{geometry.close_reach.y}"
    style.--slack-x="{geometry.slack.x}"
    style.--slack-y="{geometry.slack.y}"
    viewBox="{-camera.bounds.x} {-camera.bounds.y} {2 * camera.bounds.x} {2 * camera.bounds.y}"
    preserveAspectRatio={if camera.is_wide { "xMidYMid meet" } else { "xMidYMid slice" }}
    role="img"
    aria-label="An apartment wall at night, with a note in each window"
  >
    <defs><masonry.Patterns/><windows.Gradients/></defs>
    <g
      class="world"
      class.fading={camera.fades_in}
      key={camera.jumps}
      style.--loose-shot="{-camera.position.x}px, {-camera.position.y}px"
      style.--close-up="{-camera.subject.x}px, {-camera.subject.y}px"
    >
      <masonry.Bricks camera={camera.position} extent={camera.extent}/>
      for apartment in @apartments key apartment {
        <Halo apartment={apartment} light={light_in(apartment)}/>
      }
      for triangle in @triangles key triangle { <Tile triangle={triangle}/> }
      if player.current is some(walk) {
        <LitTriangle key={walk.here()} lit={walk.here()} last_move={player.last_move}/>
        <Trail walk={walk} planned={player.planned} in_view={@triangles}/>
      } else {
        <Invitation/>
      }
      // When more or fewer are drawn, they all start afresh, so that their lamps keep in step.
      <g key={camera.extent}>
        for apartment in @apartments key apartment {
          <ApartmentWindow apartment={apartment} light={light_in(apartment)}/>
        }
      </g>
      if player.current is some(walk) {
        <g key={walk.here()}>
          <KeyHints lit={walk.here()} is_home={walk.here().chord() == walk.home()}/>
          if player.last_move is some(move) { <Handoff move={move}/> }
        </g>
      }
    </g>
  </svg>
}

// The bricks between three windows, which are what someone clicks to choose that chord.
view Tile(triangle: Triangle) {
  center = geometry.center_of(triangle)

  <g
    class="tile"
    role="presentation"
    data-at="{triangle.root.column},{triangle.root.floor},{triangle.quality.name}"
    on.click={player.choose(triangle)}
  >
    <polygon points={geometry.outline(geometry.corners_of(triangle))}/>
    <text x={center.x} y={center.y + 5}>{triangle.chord().symbol()}</text>
  </g>
}
