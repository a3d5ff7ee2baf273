// One window of the wall, with whoever and whatever is in it. Each is drawn round the origin.
import ../player
import ../rules/lighting { Light }
import ../rules/note
import ../rules/wall { Apartment }
import ./geometry

const glass = "M -28 30 V -24 Q -28 -38 0 -38 Q 28 -38 28 -24 V 30 Z"

table Belonging | shape: Str {
  cat           | "M -9 30 q -4 -14 3 -21 q -3 -4 -2 -8 l 0 -7 l 5 4 h 5 l 5 -4 l 0 7 q 1 4 -2 8 q 7 7 4 18 q 7 0 5 -9 l 3 -1 q 3 13 -9 13 Z"
  plant         | "M -6 30 l -2 -12 h 7 q -14 -2 -16 -17 q 12 2 16 13 q -7 -14 1 -27 q 8 13 1 27 q 4 -10 16 -11 q -3 13 -16 15 h 7 l -2 12 Z"
  lamp          | "M -7 30 q 0 -4 6 -5 v -17 h -12 l 6 -18 h 14 l 6 18 h -12 v 17 q 6 1 6 5 Z"
  books         | "M -17 30 v -19 h 5 v 19 Z m 6 0 v -23 h 6 v 23 Z m 7 0 v -17 h 4 v 17 Z m 12 0 l -7 -18 l 5 -2 l 7 18 Z"
  pendant       | "M -0.7 -38 h 1.4 v 16 q 12 1 13 13 h -9.7 a 4 4 0 0 1 -8 0 h -9.7 q 1 -12 13 -13 Z"
  cello         | "M -9 30 q -7 -10 2 -17 q 2 -3 -1 -5 q -3 -9 6.5 -11 v -17 a 3 3 0 1 1 3 0 v 17 q 9.5 2 6.5 11 q -3 2 -1 5 q 9 7 2 17 Z"
  wine          | "M -12 30 v -17 q 0 -4 3 -6 v -9 h 4 v 9 q 3 2 3 6 v 17 Z m 16 0 l 3.5 -2 v -6 q -5 -2 -4 -10 h 9.5 q 1 8 -4 10 v 6 l 3.5 2 Z"
}

table Curtains | shape: Str {
  tied_back    | "M -28 -24 Q -28 -37 -6 -38 Q -8 -12 -23 4 L -20 30 H -28 Z M 28 -24 Q 28 -37 6 -38 Q 8 -12 23 4 L 20 30 H 28 Z"
  straight     | "M -28 -24 Q -28 -33 -18 -36 L -20 30 H -28 Z M 28 -24 Q 28 -33 18 -36 L 20 30 H 28 Z"
  blind        | "M -28 -24 Q -28 -38 0 -38 Q 28 -38 28 -24 Z m 0 1.5 h 56 v 3 h -56 Z m 0 4.5 h 56 v 3 h -56 Z"
}

table Hair | shape: Str {
  bun      | "M -6 -20 a 6 6 0 1 1 12 0 a 6 6 0 1 1 -12 0 Z"
  curls    | "M -11 2 a 6 6 0 0 1 -4 -10 a 7 7 0 0 1 6 -11 a 10 9 0 0 1 18 0 a 7 7 0 0 1 6 11 a 6 6 0 0 1 -4 10 Z"
  hat      | "M -18 -10 q 2 -3 8 -4 l 2 -11 q 8 3 16 0 l 2 11 q 6 1 8 4 Z"
  bob      | "M -15 8 q -3 -27 15 -27 q 18 0 15 27 Z"
  braids   | "M -9 -10 q -14 2 -11 18 q 8 -3 9 -12 h 22 q 1 9 9 12 q 3 -16 -11 -18 Z"
}

// An apartment is furnished by its address, so that it looks the same on every visit. With 17, no
// two neighbors pick alike from three, five or seven choices.
fn pick<T: Copy>(choices: [T], apartment: Apartment) -> T {
  choices[(apartment.column + 17 * apartment.floor).floor_mod(choices.size)]
}

pub view ApartmentWindow(apartment: Apartment, light: Light) {
  <g
    class="window {light.name} note-{apartment.note()}"
    role="presentation"
    data-at="{apartment.column},{apartment.floor}"
    transform="{geometry.place_of(apartment).translation()} scale(0.86)"
    on.click={player.knock(apartment.note())}
  >
    <path class="lintel" d="M -33 -25 Q -33 -43 0 -43 Q 33 -43 33 -25"/>
    <path class="glass" d={glass}/>
    <path class="passing-lamp" d={glass}/>
    <path class="lamplight" d={glass} fill="url(#lamplight)"/>
    <path class="curtains" d={pick(Curtains.all, apartment).shape}/>
    if light == :singing {
      <Singer hair={pick(Hair.all, apartment)}/>
    } else {
      <path class="belonging" d={pick(Belonging.all, apartment).shape}/>
    }
    <path class="frame" d={glass}/>
    <rect class="sill" x="-33" y="30" width="66" height="19" rx="3"/>
    <text y="44.5">{note.nameplate(apartment.note())}</text>
  </g>
}

view Singer(hair: Hair) {
  <g class="singer">
    <path d="M -20 31 q 0 -17 15 -19 v -7 h 10 v 7 q 15 2 15 19 Z"/>
    <g class="head">
      <ellipse cy="-4" rx="11" ry="12.5"/>
      <path d={hair.shape}/>
      <path class="eyes" d="M -7 -6 q 2.2 2.5 4.5 0 m 5 0 q 2.2 2.5 4.5 0"/>
      <ellipse class="mouth" cy="2" rx="2.4" ry="3.2"/>
    </g>
  </g>
}

// The light that a window throws on the bricks.
pub view Halo(apartment: Apartment, light: Light) {
  place = geometry.place_of(apartment)

  <circle
    class="halo {light.name}"
    cx={place.x}
    cy={place.y}
    r="105"
    fill="url(#halo-{apartment.note()})"
  />
}

pub view Gradients() {
  <radialGradient id="lamplight" cy="0.4" r="0.7">
    <stop offset="0" stop-color="#fffbe8" stop-opacity="0.9"/>
    <stop offset="1" stop-color="#fffbe8" stop-opacity="0"/>
  </radialGradient>
  for sung in 0..12 {
    <radialGradient id="halo-{sung}" class="halo-colors note-{sung}">
      <stop offset="0.25" stop-opacity="0.6"/>
      <stop offset="0.55" stop-opacity="0.18"/>
      <stop offset="1" stop-opacity="0"/>
    </radialGradient>
  }
}
