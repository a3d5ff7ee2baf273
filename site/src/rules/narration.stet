// The sentences that tell what has just happened.
import ./chord { Chord }
import ./piece { Cut }
import ./scenes
import ./walk { Move, Walk }

pub fn subtitle(lit: Chord, last_move: Move?) -> Text {
  if last_move is some(move) { return tell_handoff(move) }
  names = lit.notes().map(sung => lit.spell(sung))
  "{names[0]}, {names[1]} and {names[2]} light up. Flip them with P, L or R."
}

fn tell_handoff(move: Move) -> Text {
  (before, after) = (move.from.chord(), move.to().chord())
  handoff = before.handoff(move.flip)
  kept =
    after.notes().filter(sung => sung != handoff.to).map(sung => after.spell(sung)).join(" and ")
  size = if handoff.semitones().abs() == 1 { "one semitone" } else { "two semitones" }
  direction = if handoff.semitones() > 0 { "up" } else { "down" }
  (from, to) = (before.spell(handoff.from), after.spell(handoff.to))
  "{kept} keep singing. {from} hands off to {to}, {size} {direction}."
}

// The letters of a longer cut would cover the singers on a phone.
const most_letters = 24

pub fn tell_cut(cut: Cut) -> Text {
  named = if cut.flips.size > most_letters { most_letters / 2 } else { cut.flips.size }
  var way = cut.flips[..named].map(flip => flip.letter).join(" ")
  if named < cut.flips.size {
    way.add(" and {(cut.flips.size - named).with_commas()} more")
  }

  "{cut.from.name()} to {cut.to.name()}, by {way}. {tell_kept(cut)}"
}

fn tell_kept(cut: Cut) -> Text {
  match cut.to.notes().filter(sung => cut.from.has(sung)).map(sung => cut.to.spell(sung)) {
    [a] => "{a} keeps singing."
    [a, b] => "{a} and {b} keep singing."
    [a, b, c] => "{a}, {b} and {c} keep singing."
    else => "Every voice slides."
  }
}

// This is none unless the walk has had its latest chord before.
pub fn return_notice(walk: Walk) -> Text? {
  heard = try walk.last_heard(walk.flips.size)
  sung = walk.here().chord()
  subject = if sung == walk.home() { "Home" } else { sung.name() }
  place = if walk.triangles[heard] == walk.here() { "the same" } else { "different" }
  notice = "{subject} again after {walk.flips.size - heard} flips, at {place} windows."
  scene = scenes.recognize(walk.flips[heard..]) else return notice
  "{notice} That was “{scene.title}”."
}
