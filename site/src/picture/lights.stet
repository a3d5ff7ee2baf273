// The lit triangle, and what goes on round it as it flips.
import ../player
import ../rules/chord { Flip }
import ../rules/walk { Move }
import ../rules/wall { Triangle }
import ./geometry
import ./trail

// This is drawn where it lands. Its animation folds it over from the other side of the hinge.
pub view LitTriangle(lit: Triangle, last_move: Move?) {
  last_flip = last_move?.flip else Flip.parallel
  hinge = geometry.hinge_of(lit, last_flip)
  points = geometry.outline(geometry.corners_of(lit))

  <g
    class="lit {lit.quality.name}"
    class.flipped={last_move is not none}
    style.transform-origin="{hinge.x}px {hinge.y}px"
    style.--hinge="{geometry.hinge_angle(last_flip)}deg"
  >
    <polygon class="wash" points={points}/>
    <polygon class="bulb-glow" points={points}/>
    <polygon class="bulbs" points={points}/>
  </g>
}

// On a dark wall, one string of bulbs twinkles to show what a triangle is.
pub view Invitation() {
  points = geometry.outline(geometry.corners_of(wall.c_major))

  <g class="invitation major">
    <polygon class="bulb-glow" points={points}/>
    <polygon class="bulbs" points={points}/>
    <g class="lit-name" transform={geometry.center_of(wall.c_major).translation()}>
      <circle r="27"/>
      <text y="6">"Start"</text>
    </g>
  </g>
}

// The chord's name, and on each edge the key that flips the triangle over it.
pub view KeyHints(lit: Triangle, is_home: Bool) {
  <g class="lit-name {lit.quality.name}" transform={geometry.center_of(lit).translation()}>
    if is_home { <path d={trail.house} transform="scale(1.15)"/> } else { <circle r="22"/> }
    <text y="6">{lit.chord().symbol()}</text>
  </g>
  for flip in Flip.all {
    <g
      class="key-hint"
      role="presentation"
      transform={geometry.hinge_of(lit, flip).translation()}
      on.click={player.flip(flip)}
    >
      <rect x="-11" y="-11" width="22" height="22" rx="5"/>
      <text y="5">{flip.letter}</text>
    </g>
  }
}

// A note that floats from the resident who has stopped to the neighbor who takes over.
pub view Handoff(move: Move) {
  from = geometry.place_of(move.from.leaving_corner(move.flip))
  to = geometry.place_of(move.to().leaving_corner(move.flip))

  <path
    class="handoff"
    style.--from="{from.x}px {from.y}px"
    style.translate="{to.x}px {to.y}px"
    d="M 1 -18 q 3 6 9 9 q 6 5 1 13 q 1 -9 -7 -11 v 18 a 7.5 6 0 1 1 -3 -5 Z"
  />
}
