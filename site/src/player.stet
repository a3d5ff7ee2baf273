// The walk that's under way, and all that someone can do to it.
import ./picture/geometry
import ./rules/chord { Flip }
import ./rules/walk { Walk }
import ./rules/wall { Apartment, Triangle }
import ./sound/choir

pub const c_major = Triangle { root: Apartment { column: 0, floor: 0 }, quality: :major }

// This is none while the wall is dark.
pub var current: Walk? = none
pub var camera = geometry.center_of(c_major)

pub live lit = @current?.here()

fn show(take next: Walk) {
  @camera = geometry.follow(@camera, geometry.center_of(next.here()))
  @current = next
  sing()
}

pub fn sing() { choir.sing(@lit?.chord()) }

pub fn hush() { choir.hush() }

task hush_when_hidden {
  loop {
    await Window.wait_for(["visibilitychange"])
    if not Window.is_visible() { hush() }
  }
}

pub fn choose(triangle: Triangle) { show(Walk(triangle)) }

// On a dark wall there's nothing to flip, so the first key lights a triangle.
pub fn flip(which: Flip) {
  var next = copy @current else return choose(c_major)
  next.flip(which)
  show(next)
}
