// The twenty-four major and minor chords, and the three flips that lead from one to another.
import ./note { Note, Spelling }

// `third` is how many semitones the chord's third is above its root.
pub table Quality | third: Int | suffix: Str {
  major           | 4          | ""
  minor           | 3          | "m"
}

pub data Chord { root: Note, quality: Quality }

// These are the names that music theory gives to the three flips.
pub table Flip | letter: Str | title: Str {
  parallel     | "P"         | "Parallel"
  leading_tone | "L"         | "Leading tone"
  relative     | "R"         | "Relative"
}

pub fn Chord.third(self) -> Note { note.wrap(@root + @quality.third) }

pub fn Chord.fifth(self) -> Note { note.wrap(@root + 7) }

pub fn Chord.notes(self) -> [Note; 3] {
  claim result[0] == @root and result[2] == (@root + 7) % 12
  claim result[1] == (@root + if @quality == :major { 4 } else { 3 }) % 12

  [@root, @third(), @fifth()]
}

pub fn Chord.has(self, sung: Note) -> Bool {
  claim result == @notes().has(sung)

  sung == @root or sung == @third() or sung == @fifth()
}

// How many semitones a flip moves the chord's root.
table root_shift(quality: Quality, flip: Flip) -> Int {
  _      | :parallel     => 0
  :major | :leading_tone => 4
  :minor | :leading_tone => -4
  :major | :relative     => -3
  :minor | :relative     => 3
}

pub fn Quality.opposite(self) -> Quality {
  if self == :major { :minor } else { :major }
}

pub fn Chord.flipped(self, flip: Flip) -> Chord {
  Chord { root: note.wrap(@root + root_shift(@quality, flip)), quality: @quality.opposite() }
}

// The note that a flip takes out of a chord, and the one that it puts in.
pub data Handoff { from: Note, to: Note }

pub fn Handoff.semitones(self) -> Int { note.interval(@from, @to) }

// Which of the root, the third and the fifth a flip takes out.
pub table leaving_position(quality: Quality, flip: Flip) -> Int {
  _      | :parallel     => 1
  :major | :leading_tone => 0
  :minor | :leading_tone => 2
  :major | :relative     => 2
  :minor | :relative     => 0
}

fn Chord.leaving_note(self, flip: Flip) -> Note { @notes()[leaving_position(@quality, flip)] }

pub fn Chord.handoff(self, flip: Flip) -> Handoff {
  claim @has(result.from) and not @flipped(flip).has(result.from)
  claim @flipped(flip).has(result.to) and not @has(result.to)
  claim 1 <= result.semitones().abs() <= 2

  Handoff { from: @leaving_note(flip), to: @flipped(flip).leaving_note(flip) }
}

pub proof fn a_flip_keeps_two_notes_and_nudges_the_third(before: Chord, flip: Flip) {
  spec after = before.flipped(flip)
  claim before.notes().count(sung => after.has(sung)) == 2
  claim after.notes().count(sung => before.has(sung)) == 2
  claim every gone in before.notes() {
    every come in after.notes() {
      if not after.has(gone) and not before.has(come) {
        (come - gone).floor_mod(12) is 1 | 2 | 10 | 11
      }
    }
  }
}

pub proof fn a_flip_undoes_itself(chord: Chord, flip: Flip) {
  claim chord.flipped(flip).flipped(flip) == chord
}

// The three flips miss nothing: they reach every chord that shares two notes with this one.
pub proof fn there_is_no_fourth_flip(chord: Chord, other: Chord) {
  claim if chord.notes().count(sung => other.has(sung)) == 2 {
    any flip: Flip { chord.flipped(flip) == other }
  }
}

// With these spellings, every chord's letters go up in thirds, and none needs an E♯ or a C♭.
table spelling_of(quality: Quality, root: Note) -> Spelling {
  :major | 1 or 3 or 8 or 10      => :flats
  :minor | 0 or 3 or 5 or 7 or 10 => :flats
  _      | _                      => :sharps
}

// The name that a note has in this chord.
pub fn Chord.spell(self, sung: Note) -> Str { note.spell(sung, spelling_of(@quality, @root)) }

// A name such as "F♯ minor".
pub fn Chord.name(self) -> Text { "{@spell(@root)} {@quality.name}" }

// A short name such as "F♯m".
pub fn Chord.symbol(self) -> Text { "{@spell(@root)}{@quality.suffix}" }
