// The part of the endless wall that's in view.
import browser
import page
import ../rules/wall { Triangle }
import ./geometry { Extent, Point }
import ./wide_shot { Stage }

// The camera trails a little behind its subject, so that a small loop doesn't shake the wall.
pub var subject = geometry.center_of(wall.c_major)
pub var position = geometry.center_of(wall.c_major)

// How many times the camera has had too far to glide, and has jumped to a new shot instead.
pub var jumps = 0

// Whether the latest shot came in from the dark.
pub var fades_in = true

pub fn look_at(triangle: Triangle, may_fade: Bool) {
  @subject = geometry.center_of(triangle)
  next = geometry.follow(@position, @subject)
  if not geometry.can_glide(@position, next) {
    @jumps += 1
    @fades_in = may_fade
  }

  @position = next
}

pub var is_wide = false

// The stage as it was last measured in the wide shot. A laptop's stands in until then.
var stage = Stage { width: 912, above: 58, room: 506, below: 123 }

// The part of the wall that the picture is fitted to, as far as it reaches from the middle.
pub live bounds = if @is_wide { @stage.bounds().reach } else { geometry.close_reach }

// The wide shot is centered on the subject, while the wall is drawn round the position.
pub live extent =
  Extent.covering(if @is_wide { @stage.reach().plus(geometry.slack) } else { geometry.close_reach })

pub fn toggle_wide() { @is_wide = not @is_wide }

task watch_stage {
  run while @is_wide

  picture = document.query_selector(".facade") else return
  ResizeObserver(_ => measure_stage()).observe(picture)
  await until false
}

fn measure_stage() {
  (some(whole), some(room)) = (page.rect(".stage"), page.rect(".facade")) else return
  if room.width < 1.0 or room.height < 1.0 { return }
  @stage = Stage {
    width: pixels(room.width),
    above: pixels(room.y - whole.y),
    room: pixels(room.height),
    below: pixels(whole.y + whole.height - room.y - room.height),
  }
}

fn pixels(length: F64) -> Int { length.round().to_int() else panic("a box is finite") }
