// The walk that's under way, and all that someone can do to it.
import ./picture/geometry
import ./rules/walk { Walk }
import ./rules/wall { Apartment, Triangle }

pub const c_major = Triangle { root: Apartment { column: 0, floor: 0 }, quality: :major }

// This is none while the wall is dark.
pub var current: Walk? = none
pub var camera = geometry.center_of(c_major)

pub live lit = @current?.here()

pub fn choose(triangle: Triangle) { @current = Walk(triangle) }
