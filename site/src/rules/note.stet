// The twelve notes, without their octaves.

// A note is its number of semitones above C.
pub type Note = Int where 0 <= it < 12

// A black key can be named after the white key below it, or the one above it.
pub type Spelling = sharps | flats

// The note that is this many semitones above C, in whichever octave.
pub fn wrap(semitones: Int) -> Note { semitones.floor_mod(12) }

// The shortest move from one note to another, in semitones. It's negative if it goes down.
pub fn interval(from: Note, to: Note) -> Int {
  claim -6 <= result <= 5 and (from + result).floor_mod(12) == to

  wrap(to - from + 6) - 6
}

pub table spell(note: Note, spelling: Spelling) -> Str {
  0  | _       => "C"
  1  | :sharps => "C♯"
  1  | :flats  => "D♭"
  2  | _       => "D"
  3  | :sharps => "D♯"
  3  | :flats  => "E♭"
  4  | _       => "E"
  5  | _       => "F"
  6  | :sharps => "F♯"
  6  | :flats  => "G♭"
  7  | _       => "G"
  8  | :sharps => "G♯"
  8  | :flats  => "A♭"
  9  | _       => "A"
  10 | :sharps => "A♯"
  10 | :flats  => "B♭"
  11 | _       => "B"
}

// A window belongs to chords of either spelling, so a black key's nameplate has both of its names.
pub fn nameplate(note: Note) -> Text {
  (sharp, flat) = (spell(note, :sharps), spell(note, :flats))
  if sharp == flat { sharp } else { "{sharp}/{flat}" }
}

expect interval(11, 0) == 1 and interval(0, 10) == -2
expect nameplate(7) == "G" and nameplate(8) == "G♯/A♭"
