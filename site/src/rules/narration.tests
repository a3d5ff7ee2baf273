import ./chord { Flip }
import ./helpers { walked }
import ./wall { c_major }

fn subtitle_after(flip: Flip) -> Text {
  subtitle(c_major.chord().flipped(flip), Move { from: c_major, flip })
}

expect subtitle(c_major.chord(), none) == "C, E and G light up. Flip them with P, L or R."
expect subtitle_after(:leading_tone) == "E and G keep singing. C hands off to B, one semitone down."
expect subtitle_after(:relative) == "C and E keep singing. G hands off to A, two semitones up."

expect return_notice(walked("")) is none and return_notice(walked("PLPLP")) is none

expect return_notice(walked("PLPLPL"))
  == "Home again after 6 flips, at different windows. That was “Dark magic”."

expect return_notice(walked("PLRPLR"))
  == "Home again after 6 flips, at the same windows. That was “The vigil”."

expect return_notice(walked("PLRR")) == "A♭ major again after 2 flips, at the same windows."

fn cut_over(letters: Str) -> Text {
  walk = walked(letters)
  tell_cut(Cut { from: walk.home(), to: walk.here().chord(), flips: walk.flips })
}

expect cut_over("LP") == "C major to E major, by L P. E keeps singing."
expect cut_over("PLP") == "C major to G♯ minor, by P L P. Every voice slides."
expect cut_over("LLP") == "C major to C minor, by L L P. C and G keep singing."

expect cut_over("RL".repeat(12))
  == "C major to C major, by{" R L".repeat(12)}. C, E and G keep singing."

expect cut_over("RL".repeat(12) + "P")
  == "C major to C minor, by R L R L R L R L R L R L and 13 more. C and G keep singing."
