// A walk as a few characters for a link, such as "Ebm-PLR". If it has been given lengths or a
// tempo, those come next, as in "Ebm-PLR-4012-120".
import ./chord { Chord, Flip, Quality }
import ./note
import ./timing { Length, Tempo }
import ./walk { Walk }
import ./wall { Apartment, Triangle }

// Black keys are all flats here, since a sharp sign means something else in an address.
fn code_of(home: Chord) -> Text {
  note.spell(home.root, :flats).replace("♭", "b") + home.quality.suffix
}

pub fn encode(walk: Walk) -> Text {
  path = "{code_of(walk.home())}-{walk.flips.map(flip => flip.letter).join("")}"
  if walk.tempo == timing.usual_tempo and walk.lengths.all(it => it == :one) { return path }
  "{path}-{walk.lengths.map(it => "{it.beats}").join("")}-{walk.tempo}"
}

pub fn decode(text: Str) -> Walk? {
  (home, rest) = text.cut('-')
  (letters, timings) = (rest else "").cut('-')
  var decoded = Walk(try triangle_of(home))
  for letter in letters.chars {
    decoded.flip(try Flip.all.first_where(flip => flip.letter == "{letter}"))
  }

  if timings is some(given) { with_timings(decoded, given) } else { decoded }
}

fn with_timings(take walk: Walk, text: Str) -> Walk? {
  (digits, some(tempo)) = text.cut('-') else return none
  if digits.size != walk.lengths.size { return none }
  for step, digit in digits.bytes {
    length = try Length.all.first_where(it => digit.to_digit(10) == it.beats)
    if not walk.set_length(step, length) { return none }
  }

  walk.set_tempo(try Tempo.of(try tempo.parse_digits(10)))
  walk
}

// Four columns of three floors have every note once.
fn triangle_of(code: Str) -> Triangle? {
  roots = List.filled_by(12, i => Apartment { column: i % 4, floor: i / 4 })
  triangles = roots.flat_map(root => Quality.all.map(quality => Triangle { root, quality }))
  triangles.first_where(triangle => code_of(triangle.chord()) == code)
}
