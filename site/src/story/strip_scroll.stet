// Which frames the film strip has, and where it's scrolled to. strip_use.stet says when to hold it.
//
// The strip is fixed at its newest end, so a frame that's added there pushes the others along.
// While it's held, it drops no frames, and is scrolled back by as much as they've been pushed.
import browser
import page
import ../player
import ../rules/span { Span }

data HeldStrip {
  frames: Span,
  // These are in pixels, since the hold began. A browser scrolls only by whole ones, so the two can
  // differ by a little, which the next scroll makes up.
  pushed: F64 = 0.0,
  scrolled_back: F64 = 0.0,
}

var held: HeldStrip? = none

pub live is_held = @held is not none

// The frames that the strip has when it's left alone.
live wanted: Span? = if player.whole_walk is some(walk) and player.step is some(step) {
  Span.around(step, walk.triangles.size)
} else {
  none
}

// Undo or a branch can take frames that were held out of the walk.
pub live has_lost_frames = (@held?.frames.end else 0) > (player.whole_walk?.triangles.size else 0)

pub live shown: Span? = if @is_held and not @has_lost_frames { @held?.frames } else { @wanted }

pub fn hold() {
  if not @is_held and @wanted is some(frames) { @held = HeldStrip { frames } }
}

// Leaves the strip scrolled as it would be if no frames had been made up for.
pub fn release() {
  scrolled_back = @held?.scrolled_back else 0.0
  if scrolled_back != 0.0 { film().scroll_by(left: scrolled_back, behavior: :instant) }
  @held = none
}

pub fn go_to_newest() { Window.scroll("film", 0, 0) }

// Where `add_frames` last left the strip. Its scrolls fire the same event as someone's hand does.
var own_position = 0.0

pub fn was_scrolled_by_hand() -> Bool { film().scroll_left != @own_position }

task add_frames {
  restart on @wanted

  (some(kept), some(due)) = (@held?.frames, @wanted) else return
  wider = kept.widened(due)
  if wider == kept or @has_lost_frames { return }
  marker = "#frame-{kept.end - 1}"
  before = page.rect(marker) else return
  if edit @held is some(strip) { strip.frames = wider }
  await next_draw()
  after = page.rect(marker) else return
  make_up_for(before.x - after.x)
}

fn make_up_for(push: F64) {
  edit strip = @held else return
  strip.pushed += push
  (from, owed) = (film().scroll_left, strip.pushed - strip.scrolled_back)
  if owed.abs() >= 0.5 { film().scroll_by(left: -owed, behavior: :instant) }
  @own_position = film().scroll_left
  strip.scrolled_back += from - @own_position
}

pub fn film() -> HTMLElement { document.element("div#film") }
