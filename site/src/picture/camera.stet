// The part of the endless wall that's in view.
import ../rules/wall { Triangle }
import ./geometry

// The camera trails a little behind its subject, so that a small loop doesn't shake the wall.
pub var subject = geometry.center_of(wall.c_major)
pub var position = geometry.center_of(wall.c_major)

// How many times the camera has had too far to glide, and has cut to a new shot instead.
pub var cuts = 0

pub fn look_at(triangle: Triangle) {
  @subject = geometry.center_of(triangle)
  next = geometry.follow(@position, @subject)
  if not geometry.can_glide(@position, next) { @cuts += 1 }
  @position = next
}
