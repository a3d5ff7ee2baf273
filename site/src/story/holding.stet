// While the page plays by itself, this holds the film still under someone's hand.
import browser
import page
import ../player
import ../rules/span { Span }

// The frames that the strip has while it's held. It's none at other times.
var held: Span? = none

pub live is_held = @held is not none

live wanted: Span? = if player.whole_walk is some(walk) and player.step is some(lit) {
  Span.around(lit, walk.triangles.size)
} else {
  none
}

// Undo or a branch can take frames that were held out of the walk.
live is_whole = (@held?.end else 0) <= (player.whole_walk?.triangles.size else 0)

pub live shown: Span? = if @is_held and @is_whole { @held } else { @wanted }

// These count as use for as long as they last, even if nothing moves.
var is_pointing = false
var is_pressing = false
var is_touching = false
var open_menus = 0

var uses = 0

pub fn use_film() {
  if not @is_held and player.is_playing { @held = @wanted }
  @uses += 1
}

pub fn hear_move(event: PointerEvent) {
  use_film()
  @is_pointing = @is_held and not event.touch and page.exists(".film .frame:hover")
}

// The page hears nothing of a drag on the scroll bar, but for its press and its release.
pub fn hear_press(is_down: Bool) {
  use_film()
  @is_pressing = is_down and @is_held
}

pub fn hear_leave() {
  @is_pressing = false
  @is_pointing = false
}

// A mouse that's left where it scrolled isn't pointing at anything.
pub fn hear_wheel() {
  use_film()
  @is_pointing = false
}

// A finger's pointer events end when it begins to scroll, but its touch events go on.
pub fn hear_touch(is_down: Bool) {
  use_film()
  @is_touching = is_down and @is_held
}

// Where the page itself last put the film.
var placed = 0.0

// A flick goes on scrolling after the finger has lifted.
task hear_scrolling {
  run while @is_held

  film().on_scroll(_ => if film().scroll_left != @placed { use_film() })
  await until false
}

// A frame's menu draws this while it's open.
pub view OpenMenu() {
  task hold {
    use_film()
    @open_menus += 1
    on_exit(() => @open_menus -= 1)
    await until false
  }
}

task let_go_in_time {
  run while @is_held and not (@is_pointing or @is_pressing or @is_touching or @open_menus > 0)
  restart on @uses

  await sleep(3s)
  let_go()
}

// Someone who changes the walk by hand wants to see that.
task let_go_for_a_change {
  restart on player.whole_walk?.triangles

  if not player.is_playing or not @is_whole { let_go() }
}

// How far the film has been scrolled back to make up for new frames, and the part of a pixel that
// it couldn't be.
var held_back = 0.0
var slip = 0.0

// The film is fixed at its newest end, so frames that are added there push the others along.
task add_frames {
  restart on @wanted

  (some(kept), some(due)) = (@held, @wanted) else return
  wider = kept.widened(due)
  if wider == kept or not @is_whole { return }
  marker = "#frame-{kept.end - 1}"
  before = page.rect(marker) else return
  @held = wider
  await next_draw()
  after = page.rect(marker) else return
  (from, push) = (film().scroll_left, before.x - after.x + @slip)
  if push.abs() >= 0.5 { film().scroll_by(left: -push, behavior: :instant) }
  @placed = film().scroll_left
  @held_back += from - @placed
  @slip = push - (from - @placed)
}

pub fn let_go() {
  if @held_back != 0.0 { film().scroll_by(left: @held_back, behavior: :instant) }
  @held = none
  @held_back = 0.0
  @slip = 0.0
  @is_touching = false
  hear_leave()
}

fn film() -> HTMLElement { document.element("div#film") }
