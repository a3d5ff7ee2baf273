// The line that the walk has left on the wall, and the ways that lie ahead of it.
import ../rules/chord { Flip }
import ../rules/walk { Walk }
import ../rules/wall { Triangle }
import ./geometry { center_of }

pub const house = "M -18 15 V -7 H -23 L 0 -25 L 23 -7 H 18 V 15 Z"

// `in_view` has the triangles that are worth drawing a station on.
pub view Trail(walk: Walk, planned: [Flip], in_view: [Triangle]) {
  live visited = Set.of(walk.triangles)
  live way = walk.walk_home()
  live visits = walk.visits()

  <g class="trail">
    <polyline class="planned" points={line_of(Walk.along(walk.here(), planned))}/>
    <polyline class="walked" points={line_of(walk)}/>
    <polyline class="way-home-edge" points={line_of(@way)}/>
    <polyline class="way-home" points={line_of(@way)}/>
    for step, triangle in @way.triangles key step {
      <g class="waypoint" transform={center_of(triangle).translation()}>
        <circle r="17"/>
        <text y="5">{triangle.chord().symbol()}</text>
      </g>
    }
    if walk.last_heard(walk.flips.size) is some(heard) and walk.triangles[heard] != walk.here() {
      <Echo from={walk.triangles[heard]} to={walk.here()}/>
    }
    for triangle in in_view.filter(it => @visited.has(it) or it.chord() == walk.home())
        key triangle {
      <Station
        triangle={triangle}
        is_home={triangle.chord() == walk.home()}
        is_visited={@visited.has(triangle)}
        is_repeated={(@visits.get(triangle.chord()) else 0) > 1}
      />
    }
  </g>
}

fn line_of(walk: Walk) -> Text { geometry.outline(walk.triangles.map(center_of)) }

// A ring marks a chord of the walk, and a house marks each place where home can be sung.
view Station(triangle: Triangle, is_home: Bool, is_visited: Bool, is_repeated: Bool) {
  <g
    class={triangle.quality.name}
    class.station={is_visited}
    class.home-mark={is_home}
    class.again={is_visited and is_repeated}
    transform={center_of(triangle).translation()}
  >
    if is_home {
      <path class="sign" d={house}/>
    } else {
      <circle class="sign" r="19"/>
    }
    <text y="5">{triangle.chord().symbol()}</text>
  </g>
}

// An arc that joins two places where the same chord was sung.
view Echo(from: Triangle, to: Triangle) {
  (a, b) = (center_of(from), center_of(to))
  bend = "{(a.x + b.x) / 2 + (b.y - a.y) / 3} {(a.y + b.y) / 2 - (b.x - a.x) / 3}"

  <path class="echo" d="M {a.x} {a.y} Q {bend} {b.x} {b.y}"/>
}
