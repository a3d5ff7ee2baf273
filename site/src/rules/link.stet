// A walk as a few characters for a link, such as "Ebm-PLR".
import ./chord { Chord, Flip, Quality }
import ./note
import ./walk { Walk }
import ./wall { Apartment, Triangle }

// Black keys are all flats here, since a sharp sign means something else in an address.
fn code_of(home: Chord) -> Text {
  note.spell(home.root, :flats).replace("♭", "b") + home.quality.suffix
}

pub fn encode(walk: Walk) -> Text {
  "{code_of(walk.home())}-{walk.flips.map(flip => flip.letter).join("")}"
}

pub fn decode(text: Str) -> Walk? {
  (home, letters) = text.cut('-')
  var decoded = Walk(try triangle_of(home))
  for letter in (letters else "").chars {
    decoded.flip(try Flip.all.first_where(flip => flip.letter == "{letter}"))
  }

  decoded
}

// Four columns of three floors have every note once.
fn triangle_of(code: Str) -> Triangle? {
  roots = List.filled_by(12, i => Apartment { column: i % 4, floor: i / 4 })
  triangles = roots.flat_map(root => Quality.all.map(quality => Triangle { root, quality }))
  triangles.first_where(triangle => code_of(triangle.chord()) == code)
}
