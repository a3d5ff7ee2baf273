// The line that the walk has left on the wall.
import ../rules/walk { Walk }
import ../rules/wall { Triangle }
import ./geometry { center_of }

// `in_view` has the triangles that are worth drawing a station on.
pub view Trail(walk: Walk, in_view: [Triangle]) {
  live visited = Set.of(walk.triangles)
  live visits = walk.visits()

  <g class="trail">
    <polyline class="walked" points={geometry.outline(walk.triangles.map(center_of))}/>
    if walk.last_heard(walk.flips.size) is some(heard) and walk.triangles[heard] != walk.here() {
      <Echo from={walk.triangles[heard]} to={walk.here()}/>
    }
    for triangle in in_view.filter(it => @visited.has(it)) key triangle {
      <g
        class="station {triangle.quality.name}"
        class.again={(@visits.get(triangle.chord()) else 0) > 1}
        transform={center_of(triangle).translation()}
      >
        <circle r="19"/>
        <text y="5">{triangle.chord().symbol()}</text>
      </g>
    }
  </g>
}

// An arc that joins two places where the same chord was sung.
view Echo(from: Triangle, to: Triangle) {
  (a, b) = (center_of(from), center_of(to))
  bend = "{(a.x + b.x) / 2 + (b.y - a.y) / 3} {(a.y + b.y) / 2 - (b.x - a.x) / 3}"

  <path class="echo" d="M {a.x} {a.y} Q {bend} {b.x} {b.y}"/>
}
