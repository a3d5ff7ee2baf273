// Ways for the page tests to work the page, and to read back what it shows and sings.
import test_tabs { BrowserTab, becomes_true, css, open_tab, role }
import ./rules/helpers { MidiPiece, read_midi }
import ./rules/note { Note }
import ./sound/speaker { Ensemble, Speaker }

// With this in place of the synthesizer, a test doesn't need Chromium.
pub data SilentSpeaker {}

pub SilentSpeaker is Speaker {
  fn start(self, _sung: Note, _slide: Int, _ensemble: Ensemble) {}
  fn stop(self, _sung: Note) {}
  fn chime(self, _rung: Note) {}
}

// The triangle at an address such as "0,0,major".
pub fn tile(address: Str) -> Text { css(".tile[data-at='{address}']") }

// The window at an address such as "1,0".
pub fn window_at(address: Str) -> Text { css(".window[data-at='{address}']") }

// The nameplates of the windows that have a singer in them, in alphabetical order.
pub fn singers(tab: BrowserTab) -> Text { tab.texts(css(".window.singing")).sorted().join(" ") }

pub fn chord_name(tab: BrowserTab) -> Text { tab.texts(css(".chord-name")).join("") }

// Presses keys such as "p l left", in order.
pub fn play(tab: BrowserTab, keys: Str) {
  for key in keys.words() { tab.press(key) }
}

// Opens the page, lights C major and presses these keys.
pub fn open_and_play(keys: Str) -> BrowserTab {
  tab = open_tab("/")
  tab.click("Light C major")
  play(tab, keys)
  tab
}

// Opens a link such as "C-PLR", and presses Replay.
pub fn replay_link(code: Str, is_looping: Bool = false) -> BrowserTab {
  tab = open_tab("/#{code}")
  if is_looping { tab.click("Loop") }
  tab.click("Replay")
  tab
}

// The strip of film as far as the lit frame, such as "C P Cm".
pub fn frames(tab: BrowserTab) -> Text {
  tab.texts(css(".film .earlier, .film li:not(.to-come) :is(small, .still)")).join(" ")
}

// The lengths that the strip shows, such as "4 beats, passing, 1 beat".
pub fn lengths(tab: BrowserTab) -> Text { tab.texts(css(".length")).join(", ") }

// The frame of this step, where the first is 0.
pub fn frame_at(step: Int) -> Text { css("#frame-{step}") }

pub fn give_length(tab: BrowserTab, step: Int, length: Str) {
  tab.click(frame_at(step))
  tab.click(role(:menuitemradio, length))
}

pub fn give_tempo(tab: BrowserTab, tempo: Str) {
  tab.type("Tempo", tempo)
  tab.press("enter")
}

// The notes that the speaker has been told to start, to stop and to ring, in order. C is 0.
pub fn voices_started() -> List<Int> { Speaker.start.calls.map(call => Int(call.args.sung)) }

pub fn voices_stopped() -> List<Int> { Speaker.stop.calls.map(call => Int(call.args.sung)) }

pub fn bells_rung() -> List<Int> { Speaker.chime.calls.map(call => Int(call.args.rung)) }

// The voices that have started, each with its slide, such as "0:0 8:1".
pub fn voices_with_slides(skipping: Int = 0) -> Text {
  Speaker.start.calls[skipping..].map(call => "{call.args.sung}:{call.args.slide}").join(" ")
}

// The voices that have started and not stopped, from C up. One that started twice is there twice.
pub fn voices_sounding() -> List<Int> {
  var sounding = voices_started()
  for sung in voices_stopped() {
    _ = sounding.remove(sounding.find(sung) else panic("a silent voice was stopped"))
  }

  sounding.sorted()
}

// Presses Save MIDI, and reads the file.
pub fn download_midi(tab: BrowserTab) -> MidiPiece {
  saved_before = tab.downloads().size
  tab.click("Save MIDI")
  expect becomes_true(10s, () => tab.downloads().size == saved_before + 1)
  file = tab.downloads()[saved_before]
  expect file.name == "windows-in-harmony.mid"
  read_midi(file.body)
}
