import ./chord { Quality }
import ./helpers { walked }
import ./walk { Walk }
import ./wall { Apartment, Triangle }

test "from every chord, each scene comes back just at its end, and does what it says" {
  start = Triangle {
    root: Apartment { column: each(0..12), floor: 0 },
    quality: each(Quality.major, Quality.minor),
  }

  for scene in Scene.all {
    played = Walk.along(start, scene.flips())
    expect played.last_heard(scene.length) == 0 and played.chords_heard() == scene.length
    expect recognize(played.flips) == scene
  }

  vigil = Walk.along(start, Scene.vigil.flips())
  expect start.corners().any(window => vigil.triangles.all(it => it.corners().has(window)))
  magic = Walk.along(start, Scene.dark_magic.flips())
  for step, flip in magic.flips {
    expect magic.chord_at(step).handoff(flip).semitones().abs() == 1
  }
}

expect recognize(walked("LPLPLP").flips) == :dark_magic
expect recognize(walked("RLPRLP").flips) == :vigil
expect recognize(walked("PLRRLP").flips) is none and recognize(walked("PPPPPP").flips) is none
