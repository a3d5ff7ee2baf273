// The performance that's under way. This gives it its cues, keeps its time, and has the camera and
// the choir follow it.
import ./picture/camera
import ./rules/chord { Flip }
import ./rules/note { Note }
import ./rules/performance { Cue, Performance }
import ./rules/scenes { Scene }
import ./rules/timing { Length, Tempo }
import ./rules/walk { Walk }
import ./rules/wall { Triangle, c_major }
import ./sound/choir
import ./sound/speaker { Ensemble, Speaker }
import ./story/tab_storage

// How long the chord that's lit lasts, before the plan goes on.
fn pace_of(performance: Performance) -> Duration {
  // Each advance starts a new breath, so the end of one never cuts a replay short.
  claim result < longest_breath

  match performance.plan {
    :walking_to(_) => 650ms
    :scene(_) => 1.2s
    :replay(whole) if performance.step() is some(lit_step) =>
      whole.lengths[lit_step].duration(whole.tempo)
    else => 1s
  }
}

// How late a chord can be, and leave the next one on time. Only a replay has a score to keep to.
fn leeway_of(performance: Performance) -> Duration {
  if performance.plan is :replay(whole) { timing.beat_at(whole.tempo) } else { 0s }
}

// A chord that's left alone ends after this long, so that the page doesn't drone on.
const longest_breath = 20s

var show = Performance(tab_storage.stored_walk())

pub var ensemble = Ensemble.choir

// The note of the window that has just been knocked on.
pub var knocked: Note? = none

pub live current = @show.current
pub live planned = @show.planned
pub live scene: Scene? = if @show.plan is :scene(playing) { playing } else { none }
pub live lit = @show.lit()
pub live step = @show.step()
pub live last_move = @show.last_move
pub live last_cut = @show.last_cut
pub live is_playing = @show.plan is not :idle
pub live is_replaying = @show.plan is :replay(_)
pub live whole_walk = @show.whole_walk()
pub live can_undo = @show.can_undo()
pub live is_muted = @show.is_muted
pub live is_looping = @show.is_looping
pub live is_singing = @show.sounding() is not none

// After a reload, the walk may be far from where the camera starts.
task find_the_walk { camera.look_at(@lit else c_major, true) }

fn perform(cue: Cue) {
  // The choir is told of each change just once, so its voices are those that the rules work out.
  claim Performance.apply.calls.size == 1 and choir.change_voices.calls.size == 1
  claim before choir.change_voices(from, to, is_cut, _) {
    last Performance.apply returned change
      and from == change.from
      and to == change.to
      and is_cut == change.is_cut
  }

  was_replaying = @is_replaying
  change = @show.apply(cue)

  // A replay can make the camera jump three times a second, and a fade at each would be a flash.
  camera.look_at(@lit else c_major, not was_replaying and not @is_replaying)
  choir.change_voices(change.from, change.to, change.is_cut, @ensemble)
}

// Gives a cue that starts a new breath.
action sing(cue: Cue) {
  restart if running

  perform(cue)
  await sleep(longest_breath)
  perform(:rest)
}

// Gives a cue that makes a plan. A replay that carries on through it keeps its own time.
fn conduct(cue: Cue) {
  sing(cue)
  if cue is :replay or not @is_replaying { keep_time() }
}

// Advances the plan as each chord's time is up, until it's over or has been called off.
action keep_time() {
  restart if running

  // Timers ring late and chords take time to start, so each wait is for a time since the first.
  first = Clock.monotonic()
  var due = 0s
  loop {
    began = Clock.monotonic() - first
    due = timing.next_due(due, began, pace_of(@show), leeway_of(@show))
    await sleep(due - began)
    if not @show.can_advance() { break }
    sing(:advance)
  }

  perform(:stop)
}

pub fn hush() {
  perform(:rest)
  perform(:stop)
}

task hush_when_hidden {
  loop {
    await Window.wait_for(["visibilitychange"])
    if not Window.is_visible() { hush() }
  }
}

pub fn choose(triangle: Triangle) { conduct(:choose(triangle)) }

pub fn flip(which: Flip) { sing(:flip(which)) }

pub fn go_home() { conduct(:go_home) }

pub fn toggle_scene(chosen: Scene) {
  if @scene == chosen { perform(:stop) } else { conduct(:play(chosen)) }
}

pub fn start_replay() { conduct(:replay) }

pub fn open(take received: Walk) { perform(:open(received)) }

pub fn make_home() { sing(:make_home) }

pub fn new_walk() { sing(:new_walk) }

pub fn undo() { sing(:undo) }

pub fn toggle_mute() { sing(:toggle_mute) }

pub fn set_length(step: Int, length: Length) { perform(:set_length(step, length)) }

pub fn set_tempo(tempo: Tempo) { perform(:set_tempo(tempo)) }

pub fn toggle_loop() { perform(:toggle_loop) }

pub fn change_ensemble(chosen: Ensemble) {
  perform(:rest)
  @ensemble = chosen
  sing(:sing)
}

pub action knock(rung: Note) {
  restart if running

  if not @is_muted { Speaker.chime(rung) }
  @knocked = rung
  await sleep(1.5s)
  @knocked = none
}
