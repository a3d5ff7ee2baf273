// All of the page's sound goes through this port, so that a test can listen in.
import ../rules/note { Note }

// `attack` is in seconds, `vibrato` and `spread` are in cents, and the last two are in hertz.
pub table Ensemble | label: Str | attack: F64 | vibrato: F64 | spread: F64 | resonance: F64
    | brightness: F64 {
  choir   | "Choir"   | 0.09 | 13.0 | 5.0 | 720.0 | 1500.0
  strings | "Strings" | 0.13 | 8.0  | 8.0 | 420.0 | 3400.0
  organ   | "Organ"   | 0.03 | 0.0  | 2.0 | 240.0 | 4200.0
}

// The strength of each harmonic, where the first is the fundamental.
pub fn Ensemble.harmonics(self) -> List<F64> {
  match self {
    :choir => [1.0, 0.5, 0.3, 0.14, 0.05, 0.03, 0.02, 0.03, 0.03]
    :strings => List.filled_by(20, i => 0.9 / F64(i + 1))
    :organ => [0.8, 0.55, 0.2, 0.35, 0.0, 0.1, 0.0, 0.16]
  }
}

pub port Speaker {
  // The voice reaches its note by sliding this many semitones, and holds it until it's stopped.
  start(sung: Note, slide: Int, ensemble: Ensemble)
  stop(sung: Note)
  chime(rung: Note)
}
