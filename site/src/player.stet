// The walk that's under way, and all that someone can do to it.
import extra/undo
import ./picture/geometry
import ./rules/chord { Flip }
import ./rules/scenes { Scene }
import ./rules/walk { Walk }
import ./rules/wall { Apartment, Triangle }
import ./sound/choir

pub const c_major = Triangle { root: Apartment { column: 0, floor: 0 }, quality: :major }

const strolling_pace = 650ms
const homeward_pace = 1s
const scene_pace = 1.2s

// This is none while the wall is dark.
pub var current: Walk? = none
pub var camera = geometry.center_of(c_major)

// How many times the camera has had too far to glide, and has cut to a new shot instead.
pub var cuts = 0

// The flips that the page has still to play by itself.
pub var planned: List<Flip> = []
pub var scene: Scene? = none

var history = undo.History<Walk?>.new()

pub live lit = @current?.here()
pub live can_undo = @history.can_undo()

fn show(take next: Walk?) {
  if next is some(shown) { look_at(shown.here()) }
  @current = next
  sing()
}

fn look_at(triangle: Triangle) {
  next = geometry.follow(@camera, geometry.center_of(triangle))
  if not geometry.can_glide(@camera, next) { @cuts += 1 }
  @camera = next
}

// Shows a walk as a step that can be undone.
fn change_to(take next: Walk?) {
  if next != @current { @history.record(@current) }
  show(next)
}

pub fn sing() { choir.sing(@lit?.chord()) }

pub fn hush() {
  stop_playing()
  choir.hush()
}

task hush_when_hidden {
  loop {
    await Window.wait_for(["visibilitychange"])
    if not Window.is_visible() { hush() }
  }
}

fn step(which: Flip) {
  var next = copy @current else return
  next.flip(which)
  change_to(next)
}

action play(flips: List<Flip>, pace: Duration, scene: Scene? = none) {
  restart if running

  @planned = flips
  @scene = scene
  if @current is none {
    change_to(Walk(c_major))
    await sleep(pace)
  }

  sing()
  while not @planned.is_empty() {
    step(@planned.remove(0))
    await sleep(pace)
  }

  @scene = none
}

fn stop_playing() {
  play.stop()
  @planned = []
  @scene = none
}

pub fn toggle_scene(chosen: Scene) {
  if @scene == chosen { stop_playing() } else { play(chosen.flips(), scene_pace, scene: chosen) }
}

// The first choice lights a triangle. After that, the light walks to each one that's chosen.
pub fn choose(triangle: Triangle) {
  here = @lit else return change_to(Walk(triangle))
  play(here.path_to(triangle), strolling_pace)
}

// On a dark wall there's nothing to flip, so the first key lights a triangle.
pub fn flip(which: Flip) {
  stop_playing()
  if @current is none { choose(c_major) } else { step(which) }
}

pub fn go_home() {
  if @current is some(current) { play(current.way_home(), homeward_pace) }
}

// Begins a new walk, whose home is the chord that's lit.
pub fn move_in() {
  here = @lit else return
  stop_playing()
  change_to(Walk(here))
}

pub fn lights_out() {
  stop_playing()
  change_to(none)
}

pub fn take_back() {
  stop_playing()
  var earlier = copy @current
  if @history.undo(edit earlier) { show(earlier) }
}
