import ./chord { Flip }
import ./helpers { walked }
import ./wall { c_major }

fn subtitle_after(flip: Flip) -> Text {
  subtitle(c_major.chord().flipped(flip), Move { from: c_major, flip })
}

expect subtitle(c_major.chord(), none) == "C, E and G light up. Flip them with P, L or R."
expect subtitle_after(:leading_tone) == "E and G keep singing. C hands off to B, one semitone down."
expect subtitle_after(:relative) == "C and E keep singing. G hands off to A, two semitones up."

expect return_notice(walked("")) is none and return_notice(walked("PLPLP")) is none

expect return_notice(walked("PLPLPL"))
  == "Home again after 6 flips, at different windows. That was “Dark magic”."

expect return_notice(walked("PLRPLR"))
  == "Home again after 6 flips, at the same windows. That was “The vigil”."

expect return_notice(walked("PLRR")) == "A♭ major again after 2 flips, at the same windows."
