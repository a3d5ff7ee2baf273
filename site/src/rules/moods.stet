// What film scores tend to mean by a chord, when it's heard against the home chord. These are
// conventions and matters of taste, and not rules.
import ./chord { Chord, Quality }
import ./note { Note }

pub fn mood(sung: Chord, home: Chord) -> Str {
  mood_of(home.quality, note.wrap(sung.root - home.root), sung.quality)
}

table mood_of(home: Quality, semitones_up: Note, sung: Quality) -> Str {
  :major | 0  | :major => "Home. The kettle is on."
  :major | 0  | :minor => "A cloud crosses the moon."
  :major | 1  | :major => "A caravan tops the dunes."
  :major | 1  | :minor => "The same face, but a stranger's eyes."
  :major | 2  | :major => "The bicycle leaves the ground."
  :major | 2  | :minor => "A quiet talk in the kitchen."
  :major | 3  | :major => "The heroes saddle up."
  :major | 3  | :minor => "Footsteps on the floor above."
  :major | 4  | :major => "A door opens on another world."
  :major | 4  | :minor => "A goodbye on the platform."
  :major | 5  | :major => "Morning over the fields."
  :major | 5  | :minor => "The lovers' last dance."
  :major | 6  | :major => "The ship drifts out among the stars."
  :major | 6  | :minor => "A signal from nobody knows where."
  :major | 7  | :major => "Someone is nearly at the door."
  :major | 7  | :minor => "An old tale by the fire."
  :major | 8  | :major => "The hidden city comes into view."
  :major | 8  | :minor => "The portrait's eyes have moved."
  :major | 9  | :major => "The spell is broken."
  :major | 9  | :minor => "An old photograph in a drawer."
  :major | 10 | :major => "Riders on the open plain."
  :major | 10 | :minor => "As far from home as anyone can be."
  :major | 11 | :major => "A wink, and the jewels are gone."
  :major | 11 | :minor => "The first snow begins to fall."
  :minor | 0  | :minor => "Home. Rain runs down the glass."
  :minor | 0  | :major => "The sun breaks through."
  :minor | 1  | :minor => "Something stirs under the water."
  :minor | 1  | :major => "The gates of the fortress."
  :minor | 2  | :minor => "A lantern in the fog."
  :minor | 2  | :major => "As far from home as anyone can be."
  :minor | 3  | :minor => "The forest closes in."
  :minor | 3  | :major => "There may be hope after all."
  :minor | 4  | :minor => "The ring begins to whisper."
  :minor | 4  | :major => "A ghost steps out of the mirror."
  :minor | 5  | :minor => "The letter brings bad news."
  :minor | 5  | :major => "The map shows one more island."
  :minor | 6  | :minor => "The tomb should have stayed shut."
  :minor | 6  | :major => "The floor gives way to a dream."
  :minor | 7  | :minor => "A long road through the snow."
  :minor | 7  | :major => "The clock is about to strike."
  :minor | 8  | :minor => "The villain sweeps in."
  :minor | 8  | :major => "A caped figure on the rooftop."
  :minor | 9  | :minor => "The cellar door is open."
  :minor | 9  | :major => "The carousel starts by itself."
  :minor | 10 | :minor => "Ashes settle on the town."
  :minor | 10 | :major => "The sails fill with wind."
  :minor | 11 | :minor => "A shadow slips round the corner."
  :minor | 11 | :major => "Nothing was what it seemed."
}

expect mood(Chord { root: 3, quality: :minor }, Chord { root: 7, quality: :minor })
  == "The villain sweeps in."
