import ./helpers { walked }

expect subtitle(walked("")) == "C, E and G light up. Flip them with P, L or R."
expect subtitle(walked("L")) == "E and G keep singing. C hands off to B, one semitone down."
expect subtitle(walked("R")) == "C and E keep singing. G hands off to A, two semitones up."

expect return_notice(walked("")) is none and return_notice(walked("PLPLP")) is none

expect return_notice(walked("PLPLPL"))
  == "Home again after 6 flips, at different windows. That was “Dark magic”."

expect return_notice(walked("PLRPLR"))
  == "Home again after 6 flips, at the same windows. That was “The vigil”."

expect return_notice(walked("PLRR")) == "A♭ major again after 2 flips, at the same windows."
