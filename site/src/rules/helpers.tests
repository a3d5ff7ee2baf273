import ./chord { Flip }
import ./walk { Walk }
import ./wall { c_major }

// The walk that flips such as "PLR" make from C major.
pub fn walked(letters: Str) -> Walk {
  var flips = List<Flip>()
  for letter in letters.bytes {
    flips.push(match letter {
      'P' => :parallel
      'L' => :leading_tone
      else => :relative
    })
  }

  Walk.along(c_major, flips)
}
