// Tells when someone is using the film strip while the page plays by itself. It has
// strip_scroll.stet hold the strip still for that long, and for three seconds after.
import browser
import page
import ../player
import ./strip_scroll

// These count as use for as long as they last, even if nothing moves.
var is_pointing = false
var is_pressing = false
var is_touching = false
var open_menus = 0

live is_use_lasting = @is_pointing or @is_pressing or @is_touching or @open_menus > 0

pub fn hear_use() {
  if player.is_playing { strip_scroll.hold() }
  let_go_in_time.restart()
}

pub fn hear_move(event: PointerEvent) {
  hear_use()
  @is_pointing = strip_scroll.is_held and not event.touch and page.exists(".film .frame:hover")
}

// The page hears nothing of a drag on the scroll bar, but for its press and its release.
pub fn hear_press(is_down: Bool) {
  hear_use()
  @is_pressing = is_down and strip_scroll.is_held
}

pub fn hear_leave() {
  @is_pressing = false
  @is_pointing = false
}

// A mouse that's left where it scrolled isn't pointing at anything.
pub fn hear_wheel() {
  hear_use()
  @is_pointing = false
}

// A finger's pointer events end when it begins to scroll, but its touch events go on.
pub fn hear_touch(is_down: Bool) {
  hear_use()
  @is_touching = is_down and strip_scroll.is_held
}

// A flick goes on scrolling after the finger has lifted.
task hear_scrolling {
  run while strip_scroll.is_held

  strip_scroll.film().on_scroll(_ => if strip_scroll.was_scrolled_by_hand() { hear_use() })
  await until false
}

// A frame's menu draws this while it's open.
pub view OpenMenu() {
  task count_as_use {
    hear_use()
    @open_menus += 1
    on_exit(() => @open_menus -= 1)
    await until false
  }
}

fn let_go() {
  strip_scroll.release()
  @is_pointing = false
  @is_pressing = false
  @is_touching = false
}

task let_go_in_time {
  run while strip_scroll.is_held and not @is_use_lasting

  await sleep(3s)
  let_go()
}

// Someone who changes the walk by hand wants to see that.
task let_go_for_a_change {
  restart on player.whole_walk?.triangles

  if not player.is_playing or strip_scroll.has_lost_frames { let_go() }
}

// A replay is followed from its start. When it's over, the strip goes back to its newest frame.
task follow_replay {
  restart on player.is_replaying

  if player.is_replaying { return let_go() }
  if @open_menus > 0 { return }
  await until not strip_scroll.is_held
  strip_scroll.go_to_newest()
}
