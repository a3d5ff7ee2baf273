// The part of the endless wall that's in view.
import ../rules/wall { Triangle }
import ./geometry

pub var position = geometry.center_of(wall.c_major)

// How many times the camera has had too far to glide, and has cut to a new shot instead.
pub var cuts = 0

pub fn look_at(triangle: Triangle) {
  next = geometry.follow(@position, geometry.center_of(triangle))
  if not geometry.can_glide(@position, next) { @cuts += 1 }
  @position = next
}
