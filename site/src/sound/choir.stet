// This tells the speaker only about the voices that change.
import ../rules/chord { Chord }
import ../rules/voices
import ./speaker { Ensemble, Speaker }

// None is silence. A voice that's in both chords is left alone, so it carries on without a break.
pub fn change_voices(from: Chord?, to: Chord?, is_cut: Bool, ensemble: Ensemble) {
  spec due = voices.changes(from, to)
  claim Speaker.stop.calls.map(call => call.args.sung) == due.stopping
  claim Speaker.start.calls.map(call => call.args.sung) == due.starting
  claim Speaker.start.calls.map(call => call.args.slide) == due.slides(is_cut)

  changes = voices.changes(from, to)
  slides = changes.slides(is_cut)
  for sung in changes.stopping { Speaker.stop(sung) }
  for i, sung in changes.starting { Speaker.start(sung, slides[i], ensemble) }
}
