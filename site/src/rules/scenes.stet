// Four famous loops. Each repeats a few flips until it's back at the chord that it began on.
import ./chord { Flip }

pub table Scene | title: Str    | theory: Str                                        | length: Int {
  vigil         | "The vigil"   | "Six chords circle one window, whose note never stops" | 6
  dark_magic    | "Dark magic"  | "The hexatonic cycle, in which every move is a semitone" | 6
  chase         | "The chase"   | "The octatonic cycle, which travels by minor thirds" | 8
  end_credits   | "End credits" | "A chain of thirds through all twenty-four chords" | 24
}

pub fn Scene.motif(self) -> List<Flip> {
  match self {
    :vigil => [:parallel, :leading_tone, :relative]
    :dark_magic => [:parallel, :leading_tone]
    :chase => [:parallel, :relative]
    :end_credits => [:relative, :leading_tone]
  }
}

fn repeated(motif: [Flip], length: Int) -> List<Flip> {
  List.filled_by(length, i => motif[i % motif.size])
}

pub fn Scene.flips(self) -> List<Flip> { repeated(@motif(), @length) }

// The scene that these flips play. It counts with its motif in any order, which is the same loop
// begun at another point or played backward.
pub fn recognize(flips: [Flip]) -> Scene? {
  for scene in Scene.all {
    if flips.size != scene.length { continue }
    opening = flips[..scene.motif().size]
    if scene.motif().all(flip => opening.has(flip)) and flips == repeated(opening, flips.size) {
      return scene
    }
  }

  none
}
