// The walk that's under way, and all that someone can do to it.
import extra/undo
import ./picture/camera
import ./rules/chord { Flip }
import ./rules/scenes { Scene }
import ./rules/walk { Walk }
import ./rules/wall { Triangle, c_major }
import ./sound/choir

const brisk_pace = 650ms
const walking_pace = 1s
const scene_pace = 1.2s

// This is none while the wall is dark.
pub var current: Walk? = none

// The flips that the page has still to play by itself, and the scene that they're from.
pub var planned: List<Flip> = []
pub var scene: Scene? = none

// During a replay this has the whole walk, and `current` has the part that has been heard again.
var replayed: Walk? = none

var history = undo.History<Walk?>.new()

pub live lit = @current?.here()
pub live is_replaying = @replayed is not none
pub live whole_walk = if @is_replaying { @replayed } else { @current }
pub live can_undo = @history.can_undo()

fn show(take next: Walk?) {
  camera.look_at(next?.here() else c_major)
  @current = next
}

// Shows a walk and sings its chord, as a step that can be undone.
fn change_to(take next: Walk?) {
  if next != @current { @history.record(@current) }
  show(next)
  sing()
}

fn step(which: Flip) {
  var next = copy @current else return
  next.flip(which)
  change_to(next)
}

action play(flips: List<Flip>, pace: Duration) {
  restart if running

  @planned = flips
  if @current is none {
    change_to(Walk(c_major))
    await sleep(pace)
  }

  if flips.is_empty() { sing() }
  while not @planned.is_empty() {
    step(@planned.remove(0))
    await sleep(pace)
  }

  @scene = none
}

action replay(whole: Walk) {
  restart if running

  @replayed = whole
  for heard in 0..=whole.flips.size {
    if heard > 0 { await sleep(walking_pace) }
    show(Walk.along(whole.start(), whole.flips[..heard]))
    @planned = whole.flips[heard..]
    sing()
  }

  @replayed = none
}

// Stops whatever the page is playing by itself. A replay skips to its end, so nothing is lost.
fn stop() {
  play.stop()
  replay.stop()
  @planned = []
  @scene = none
  if @replayed.take() is some(whole) { show(whole) }
}

// The same, but the light stays where it is. Undo can bring back the rest of a replay.
fn take_over() {
  if @replayed.take() is some(whole) { @history.record(whole) }
  stop()
}

pub fn sing() { choir.sing(@lit?.chord()) }

pub fn hush() {
  stop()
  choir.hush()
}

task hush_when_hidden {
  loop {
    await Window.wait_for(["visibilitychange"])
    if not Window.is_visible() { hush() }
  }
}

// The first choice lights a triangle. After that, the light walks to each one that's chosen.
pub fn choose(triangle: Triangle) {
  take_over()
  here = @lit else return change_to(Walk(triangle))
  play(here.path_to(triangle), brisk_pace)
}

// On a dark wall there's nothing to flip, so the first key lights a triangle.
pub fn flip(which: Flip) {
  take_over()
  if @current is none { change_to(Walk(c_major)) } else { step(which) }
}

pub fn go_home() {
  take_over()
  if @current is some(current) { play(current.way_home(), walking_pace) }
}

pub fn toggle_scene(chosen: Scene) {
  if @scene == chosen { return stop() }
  take_over()
  @scene = chosen
  play(chosen.flips(), scene_pace)
}

pub fn start_replay() {
  stop()
  if @current is some(current) { replay(current) }
}

// A browser allows no sound before a click, so a walk from a link arrives in silence.
pub fn open(take received: Walk) {
  hush()
  @history.record(@current)
  show(received)
}

// Begins a new walk, whose home is the chord that's lit.
pub fn move_in() {
  take_over()
  if @lit is some(lit) { change_to(Walk(lit)) }
}

pub fn lights_out() {
  stop()
  change_to(none)
}

pub fn take_back() {
  stop()
  var earlier = copy @current
  @history.undo(edit earlier)
  show(earlier)
  sing()
}
