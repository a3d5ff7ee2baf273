// Replay, with Loop on.
import test_tabs { BrowserTab, css, open_tab, wait }
import ../helpers {
  SilentSpeaker, download_midi, frames, give_length, lengths, play, replay_link, voices_sounding,
  voices_started, voices_stopped, voices_with_slides,
}
import ../sound/speaker { Speaker }

with test_tabs, Speaker = SilentSpeaker {}

// The chord that's lit now, and after each of the next seconds.
fn chords_each_second(tab: BrowserTab, seconds: Int) -> Text {
  var lit = List<Text>()
  for _ in 0..seconds {
    lit.push(tab.texts(css("[aria-current=true] .still")).join(""))
    wait(1s)
  }

  lit.join(" ")
}

test "a loop goes round until one Escape, and doesn't hold home twice" {
  set_time_limit(120s)
  tab = replay_link("C-PLPLPL-1010101-60", is_looping: true)
  wait(0.5s)
  expect chords_each_second(tab, 3) == "C A♭ E"
  expect tab.texts(css(".subtitle")) == ["E major to C major, by P L. E keeps singing."]
  expect voices_with_slides() == "0:0 4:0 7:0 8:1 3:-1 4:1 11:-1 0:1 7:-1"
  expect voices_stopped() == [4, 7, 0, 3, 8, 11]
  expect chords_each_second(tab, 33) == ["C A♭ E"; 11].join(" ")
  tab.press("escape")
  wait(3s)
  expect voices_sounding().is_empty() and tab.is_checked("Loop")
  expect frames(tab) == "C P Cm L A♭ P G♯m L E P Em L C"
}

test "a loop of one chord holds it without a break" {
  tab = replay_link(each("C", "C-PP-808-40"), is_looping: true)
  wait(1m)
  expect voices_with_slides() == "0:0 4:0 7:0"
    and voices_stopped().is_empty()
    and tab.is_visible("Stop")
}

test "a loop that ends away from home sings its last frame, and slides back over the way home" {
  tab = replay_link("C-LP", is_looping: true)
  wait(0.5s)
  expect chords_each_second(tab, 3) == "C Em E"
  expect tab.texts(css(".subtitle")) == ["E major to C major, by P L. E keeps singing."]
  expect voices_with_slides().ends_with("0:1 7:-1")
}

test "a loop's subtitle names the fresh way home, and the MIDI file doesn't take it" {
  tab = replay_link("C-PLP", is_looping: true)
  wait(4.5s)
  expect tab.texts(css(".subtitle")) == ["G♯ minor to C major, by L P L. Every voice slides."]
  expect download_midi(tab).summary() == "60 for 4: 55 0-2, 60 0-3, 64 0-1, 63 1-4, 56 2-4, 59 3-4"
}

test "a loop takes a new length as it goes, and a flip branches off from it" {
  set_time_limit(120s)
  tab = replay_link("C-PLPLPL-1010101-60", is_looping: true)
  wait(1.5s)
  give_length(tab, 4, "4 beats")
  expect chords_each_second(tab, 6) == "A♭ E E E E C"
  play(tab, "r")
  wait(5s)
  expect tab.is_visible("Replay") and frames(tab) == "C P Cm L A♭ R Fm"
  expect lengths(tab) == "1 beat, passing, 1 beat, 1 beat"
  play(tab, "backspace backspace")
  expect lengths(tab) == "1 beat, passing, 1 beat, passing, 4 beats, passing, 1 beat"
}

test "Loop counts from the next frame on, even during the last" {
  tab = replay_link("C-L-14-60")
  wait(3.5s)
  tab.click("Loop")
  expect chords_each_second(tab, 4) == "Em Em C Em"
  tab.click("Loop")
  expect chords_each_second(tab, 5) == "Em Em Em Em Em" and tab.is_visible("Replay")
  tab.click("Loop")
  expect chords_each_second(tab, 2) == "Em Em" and tab.is_visible("Replay")
}

test "Loop starts no sound, isn't a step for Undo or part of a link, and is off after a reload" {
  tab = open_tab("/#C-LP")
  tab.click("Loop")
  expect voices_started().is_empty() and tab.address() == "/#C-LP"
  play(tab, "m backspace")
  expect frames(tab) == "" and tab.is_checked("Loop")
  tab.reload()
  expect not tab.is_checked("Loop")
}

test "Save MIDI gives one round of a loop, in the middle of it, and changes nothing" {
  tab = replay_link("C-PLPLPL-1010101-60", is_looping: true)
  wait(1.5s)
  started = voices_with_slides()
  expect download_midi(tab).summary()
    == "60 for 3: 55 0-1, 60 0-2, 64 0-1, 56 1-3, 63 1-2, 59 2-3, 64 2-3"
  expect voices_with_slides() == started and chords_each_second(tab, 3) == "A♭ E C"
  tab.click("Undo")
  expect frames(tab) == "" and tab.is_disabled("Save MIDI")
}
