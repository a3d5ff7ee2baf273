// What the residents are singing. This tells the speaker only about the voices that change.
import ../rules/chord { Chord }
import ../rules/note { Note }
import ../rules/voices
import ./speaker { Ensemble, Speaker }

// A chord that's left alone ends after this long, so that the page doesn't drone on.
const longest_breath = 20s

pub var ensemble = Ensemble.choir
pub var is_muted = false

// The note of the window that has just been knocked on.
pub var knocked: Note? = none

var sounding: Chord? = none

pub live is_singing = @sounding is not none

// None is silence. A voice that's in both chords is left alone, so it carries on without a break.
pub fn change_voices(from: Chord?, to: Chord?, ensemble: Ensemble) {
  spec due = voices.changes(from, to)
  claim Speaker.stop.calls.map(call => call.args.sung) == due.stopping
  claim Speaker.start.calls.map(call => call.args.sung) == due.starting
  claim before Speaker.start(_, slide, _) { slide == due.slide() }

  changes = voices.changes(from, to)
  for sung in changes.stopping { Speaker.stop(sung) }
  for sung in changes.starting { Speaker.start(sung, changes.slide(), ensemble) }
}

fn sound(next: Chord?) {
  change_voices(@sounding, next, @ensemble)
  @sounding = next
}

pub action sing(next: Chord?) {
  restart if running

  if @is_muted { return }
  sound(next)
  await sleep(longest_breath)
  hush()
}

pub fn hush() { sound(none) }

pub action knock(rung: Note) {
  restart if running

  if not @is_muted { Speaker.chime(rung) }
  @knocked = rung
  await sleep(1.5s)
  @knocked = none
}

pub fn set_muted(is_muted: Bool) {
  hush()
  @is_muted = is_muted
}

pub fn set_ensemble(chosen: Ensemble) {
  hush()
  @ensemble = chosen
}
