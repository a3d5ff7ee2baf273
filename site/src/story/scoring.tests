import random
import test_tabs { BrowserTab, becomes_true, css, open_blank_tab, open_tab, role, wait }
import ../helpers {
  SilentSpeaker, chord_name, download_midi, frame_at, frames, give_length, give_tempo, lengths,
  open_and_play, play, voices_sounding, voices_started, voices_stopped, voices_with_slides,
}
import ../rules/helpers as rule_helpers { read_midi }
import ../sound/speaker { Speaker }

with test_tabs, Speaker = SilentSpeaker {}

// C for 4 beats and then E for 2, at 120.
fn cut_from_c_to_e() -> BrowserTab { open_tab("/#C-LP-402-120") }

test "each change of tempo is one step for Undo, and starts no sound" {
  tab = open_tab("/#C-LP")
  give_tempo(tab, "120")
  for label in ["Faster", "Faster", "Slower"] { tab.click(label) }
  expect voices_started().is_empty()
  for tempo in ["121", "122", "121", "120", "60"] {
    expect tab.value("Tempo") == tempo and frames(tab) == "C L Em P E"
    tab.click("Undo")
  }

  expect tab.is_disabled("Tempo") and tab.is_disabled("Faster") and tab.is_disabled("Slower")
}

test "the tempo can only be a whole number from 40 to 200" {
  tab = cut_from_c_to_e()
  give_tempo(tab, each("39", "201", "60.5", "", "-60"))
  expect tab.value("Tempo") == "120"
    and tab.is_visible("The tempo is a whole number from 40 to 200.")
  tab.click("Share")
  expect tab.address() == "/#C-LP-402-120"
  give_tempo(tab, "40")
  expect tab.is_disabled("Slower") and tab.is_enabled("Faster")
  give_tempo(tab, "200")
  expect tab.is_enabled("Slower") and tab.is_disabled("Faster")
}

test "the tempo's field leaves the letters to the wall, but keeps Backspace and the arrows" {
  tab = cut_from_c_to_e()
  tab.focus("Tempo")
  play(tab, "left backspace ctrl+a r")
  expect tab.is_focused("Tempo") and frames(tab) == "C L Em P E R C♯m"
}

test "the lengths and the tempo come back from a link, a reload and Undo" {
  set_time_limit(120s)

  // It's muted, because a page that's unloading can't reach a test's speaker.
  tab = open_and_play("m l p")
  give_length(tab, 0, "4 beats")
  give_length(tab, 1, "passing")
  give_length(tab, 2, "2 beats")
  give_tempo(tab, "120")
  tab.reload()
  expect_cut_from_c_to_e(tab)
  for label in ["Mute", "New walk", "Undo"] { tab.click(label) }
  expect_cut_from_c_to_e(tab)
  tab.click("Share")
  expect tab.address() == "/#C-LP-402-120"
  expect_cut_from_c_to_e(open_tab(tab.address()))
}

fn expect_cut_from_c_to_e(tab: BrowserTab) {
  expect lengths(tab) == "4 beats, passing, 2 beats" and tab.value("Tempo") == "120"
  expect download_midi(tab).summary() == "120 for 6: 55 0-4, 60 0-4, 64 0-6, 56 4-6, 59 4-6"
}

test "New walk and Make this home begin at 60, with one beat" {
  tab = cut_from_c_to_e()
  for label in each("New walk,Light C major", "Make this home").split(',') { tab.click(label) }
  expect lengths(tab) == "1 beat" and tab.value("Tempo") == "60"
}

test "in a replay, a new length or tempo counts from the next frame on" {
  set_time_limit(120s)
  tab = open_tab("/#C-LPR-4111-60")
  tab.click("Replay")
  wait(1s)
  give_length(tab, 0, "1 beat")
  give_tempo(tab, "120")
  wait(2.99s)
  expect chord_name(tab) == "C major"
  wait(20ms)
  expect chord_name(tab) == "E minor"
  wait(500ms)
  expect chord_name(tab) == "E major"
}

test "a new tempo times the rest of a replay from the next frame's start" {
  tab = open_tab("/#C-PL-444-60")
  tab.click("Replay")
  wait(1s)
  give_tempo(tab, "120")
  wait(1s)
  for (ending, next) in [("C major", "C minor"), ("C minor", "A♭ major")] {
    wait(1.99s)
    expect chord_name(tab) == ending
    wait(10ms)
    expect chord_name(tab) == next
  }

  wait(1.99s)
  expect tab.is_visible("Stop")
  wait(10ms)
  expect tab.is_visible("Replay")
}

test "a branch keeps the tempo and the lengths, even of a frame that was made passing as it was sung" {
  set_time_limit(120s)
  tab = open_tab("/#C-LPR-2418-120")
  tab.click("Replay")
  wait(1.5s)
  give_length(tab, 1, "passing")
  expect chord_name(tab) == "E minor" and tab.is_visible("Stop")
  play(tab, "r")
  expect lengths(tab) == "2 beats, passing, 1 beat" and tab.value("Tempo") == "120"
  play(tab, "backspace")
  expect lengths(tab) == "2 beats, 1 beat"
  play(tab, "backspace")
  expect lengths(tab) == "2 beats, passing, 1 beat, 8 beats"
}

fn loop_link(code: Str) -> BrowserTab {
  tab = open_tab("/#{code}")
  tab.click("Loop")
  tab.click("Replay")
  tab
}

// The chord that's lit now, and after each of the next seconds.
fn chords_each_second(tab: BrowserTab, seconds: Int) -> Text {
  var lit = List<Text>()
  for _ in 0..seconds {
    lit.push(tab.texts(css("[aria-current=true] .still")).join(""))
    wait(1s)
  }

  lit.join(" ")
}

test "a loop goes round until one Escape, and doesn't hold home twice" {
  set_time_limit(120s)
  tab = loop_link("C-PLPLPL-1010101-60")
  wait(0.5s)
  expect chords_each_second(tab, 3) == "C A♭ E"
  expect tab.texts(css(".subtitle")) == ["E major to C major, by P L. E keeps singing."]
  expect voices_with_slides() == "0:0 4:0 7:0 8:1 3:-1 4:1 11:-1 0:1 7:-1"
  expect voices_stopped() == [4, 7, 0, 3, 8, 11]
  expect chords_each_second(tab, 33) == ["C A♭ E"; 11].join(" ")
  tab.press("escape")
  wait(3s)
  expect voices_sounding().is_empty() and tab.is_checked("Loop")
  expect frames(tab) == "C P Cm L A♭ P G♯m L E P Em L C"
}

test "a loop takes a new length as it goes, and a flip branches off from it" {
  set_time_limit(120s)
  tab = loop_link("C-PLPLPL-1010101-60")
  wait(1.5s)
  give_length(tab, 4, "4 beats")
  expect chords_each_second(tab, 6) == "A♭ E E E E C"
  play(tab, "r")
  wait(5s)
  expect tab.is_visible("Replay") and frames(tab) == "C P Cm L A♭ R Fm"
  expect lengths(tab) == "1 beat, passing, 1 beat, 1 beat"
  play(tab, "backspace backspace")
  expect lengths(tab) == "1 beat, passing, 1 beat, passing, 4 beats, passing, 1 beat"
}

test "a loop that ends away from home sings its last frame, and slides back over the way home" {
  tab = loop_link("C-LP")
  wait(0.5s)
  expect chords_each_second(tab, 3) == "C Em E"
  expect tab.texts(css(".subtitle")) == ["E major to C major, by P L. E keeps singing."]
  expect voices_with_slides().ends_with("0:1 7:-1")
}

test "a loop's subtitle names the fresh way home, and the MIDI file doesn't take it" {
  tab = loop_link("C-PLP")
  wait(4.5s)
  expect tab.texts(css(".subtitle")) == ["G♯ minor to C major, by L P L. Every voice slides."]
  expect download_midi(tab).summary() == "60 for 4: 55 0-2, 60 0-3, 64 0-1, 63 1-4, 56 2-4, 59 3-4"
}

test "a loop of one chord holds it without a break" {
  tab = loop_link(each("C", "C-PP-808-40"))
  wait(1m)
  expect voices_with_slides() == "0:0 4:0 7:0"
    and voices_stopped().is_empty()
    and tab.is_visible("Stop")
}

test "Loop counts from the next frame on, even during the last" {
  tab = open_tab("/#C-L-14-60")
  tab.click("Replay")
  wait(3.5s)
  tab.click("Loop")
  expect chords_each_second(tab, 4) == "Em Em C Em"
  tab.click("Loop")
  expect chords_each_second(tab, 5) == "Em Em Em Em Em" and tab.is_visible("Replay")
  tab.click("Loop")
  expect chords_each_second(tab, 2) == "Em Em" and tab.is_visible("Replay")
}

test "Loop starts no sound, isn't a step for Undo or part of a link, and is off after a reload" {
  tab = open_tab("/#C-LP")
  tab.click("Loop")
  expect voices_started().is_empty() and tab.address() == "/#C-LP"
  play(tab, "m backspace")
  expect frames(tab) == "" and tab.is_checked("Loop")
  tab.reload()
  expect not tab.is_checked("Loop")
}

test "Save MIDI gives one round of a loop, in the middle of it, and changes nothing" {
  tab = loop_link("C-PLPLPL-1010101-60")
  wait(1.5s)
  started = voices_with_slides()
  expect download_midi(tab).summary()
    == "60 for 3: 55 0-1, 60 0-2, 64 0-1, 56 1-3, 63 1-2, 59 2-3, 64 2-3"
  expect voices_with_slides() == started and chords_each_second(tab, 3) == "A♭ E C"
  tab.click("Undo")
  expect frames(tab) == "" and tab.is_disabled("Save MIDI")
}

test "at each beat of a random walk, Replay sings the notes that the file has" {
  set_time_limit(120s)
  (seed, is_looping) = (each(0..4), each(false, true))
  var dice = random.new(seed)
  way = List.filled_by(5, _ => ["P", "L", "R"][dice.below(3)])

  // Half of the walks come home by the way that they went.
  flips = way + if seed % 2 == 0 { way.reversed() } else { way }
  digits = List.filled_by(flips.size - 1, _ => [0, 0, 0, 1, 2, 4, 8][dice.below(7)])
  tempo = 40 + dice.below(161)
  tab = open_tab("/#Eb-{flips.join("")}-2{digits.map(it => "{it}").join("")}4-{tempo}")
  if is_looping { tab.click("Loop") }
  file = download_midi(tab)
  tab.click("Replay")
  wait(30s / tempo)
  for beat in 0..file.beats {
    written = file.notes.filter(it => it.from <= beat < it.until)
    expect voices_sounding() == written.map(it => it.key % 12).sorted() and tab.is_visible("Stop")
    expect voices_started().size == file.notes.count(it => it.from <= beat)
    wait(1m / tempo)
  }

  expect tab.is_visible("Stop") == is_looping
  if is_looping { expect chord_name(tab) == "E♭ major" }
}

test "a piece can be cut, played and saved on a phone, by touch alone" {
  set_time_limit(120s)
  tab = open_blank_tab()
  tab.add_touch_screen()
  tab.resize(390, 844)
  tab.visit("/#C-PP")
  for step, length in ["8 beats", "passing", "8 beats"] {
    tab.tap(frame_at(step))
    tab.tap(role(:menuitemradio, length))
  }

  for _ in 0..20 { tab.tap("Slower") }
  tab.tap("Replay")
  wait(23.9s)
  expect tab.is_visible("Stop")
  wait(0.1s)
  expect voices_with_slides() == "0:0 4:0 7:0" and voices_stopped().is_empty()
  tab.tap("Save MIDI")
  expect becomes_true(10s, () => tab.downloads().size == 1)
  expect read_midi(tab.downloads()[0].body).summary() == "40 for 16: 55 0-16, 60 0-16, 64 0-16"
}
