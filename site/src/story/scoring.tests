// The tempo, the lengths that go with it, and Save MIDI.
import random
import test_tabs { BrowserTab, becomes_true, css, open_blank_tab, open_tab, role, wait }
import ../helpers {
  SilentSpeaker, chord_name, download_midi, frame_at, frames, give_length, give_tempo, lengths,
  open_and_play, play, voices_sounding, voices_started, voices_stopped, voices_with_slides,
}
import ../rules/helpers as rule_helpers { read_midi }
import ../sound/speaker { Speaker }

with test_tabs, Speaker = SilentSpeaker {}

// C for 4 beats and then E for 2, at 120.
fn cut_from_c_to_e() -> BrowserTab { open_tab("/#C-LP-402-120") }

test "each change of tempo is one step for Undo, and starts no sound" {
  tab = open_tab("/#C-LP")
  give_tempo(tab, "120")
  for label in ["Faster", "Faster", "Slower"] { tab.click(label) }
  expect voices_started().is_empty()
  for tempo in ["121", "122", "121", "120", "60"] {
    expect tab.value("Tempo") == tempo and frames(tab) == "C L Em P E"
    tab.click("Undo")
  }

  expect tab.is_disabled("Tempo") and tab.is_disabled("Faster") and tab.is_disabled("Slower")
}

test "the tempo can only be a whole number from 40 to 200" {
  tab = cut_from_c_to_e()
  give_tempo(tab, each("39", "201", "60.5", "", "-60"))
  expect tab.value("Tempo") == "120"
    and tab.is_visible("The tempo is a whole number from 40 to 200.")
  tab.click("Share")
  expect tab.address() == "/#C-LP-402-120"
  give_tempo(tab, "40")
  expect tab.is_disabled("Slower") and tab.is_enabled("Faster")
  give_tempo(tab, "200")
  expect tab.is_enabled("Slower") and tab.is_disabled("Faster")
}

test "the tempo's field leaves the letters to the wall, but keeps Backspace and the arrows" {
  tab = cut_from_c_to_e()
  tab.focus("Tempo")
  play(tab, "left backspace ctrl+a r")
  expect tab.is_focused("Tempo") and frames(tab) == "C L Em P E R C♯m"
}

test "the lengths and the tempo come back from a link, a reload and Undo" {
  set_time_limit(120s)

  // It's muted, because a page that's unloading can't reach a test's speaker.
  tab = open_and_play("m l p")
  give_length(tab, 0, "4 beats")
  give_length(tab, 1, "passing")
  give_length(tab, 2, "2 beats")
  give_tempo(tab, "120")
  tab.reload()
  expect_cut_from_c_to_e(tab)
  for label in ["Mute", "New walk", "Undo"] { tab.click(label) }
  expect_cut_from_c_to_e(tab)
  tab.click("Share")
  expect tab.address() == "/#C-LP-402-120"
  expect_cut_from_c_to_e(open_tab(tab.address()))
}

fn expect_cut_from_c_to_e(tab: BrowserTab) {
  expect lengths(tab) == "4 beats, passing, 2 beats" and tab.value("Tempo") == "120"
  expect download_midi(tab).summary() == "120 for 6: 55 0-4, 60 0-4, 64 0-6, 56 4-6, 59 4-6"
}

test "New walk and Make this home begin at 60, with one beat" {
  tab = cut_from_c_to_e()
  for label in each("New walk,Light C major", "Make this home").split(',') { tab.click(label) }
  expect lengths(tab) == "1 beat" and tab.value("Tempo") == "60"
}

test "a walk home sings every flip at its own pace, whatever the lengths and the tempo" {
  tab = open_tab("/#C-LP-808-200")
  play(tab, "h")
  wait(0.99s)
  expect chord_name(tab) == "E minor"
  wait(20ms)
  expect chord_name(tab) == "C major" and voices_with_slides() == "4:0 7:0 11:0 0:1"
}

test "at each beat of a random walk, Replay sings the notes that the file has" {
  set_time_limit(120s)
  (seed, is_looping) = (each(0..4), each(false, true))
  var dice = random.new(seed)
  way = List.filled_by(5, _ => ["P", "L", "R"][dice.below(3)])

  // Half of the walks come home by the way that they went.
  flips = way + if seed % 2 == 0 { way.reversed() } else { way }
  digits = List.filled_by(flips.size - 1, _ => [0, 0, 0, 1, 2, 4, 8][dice.below(7)])
  tempo = 40 + dice.below(161)
  tab = open_tab("/#Eb-{flips.join("")}-2{digits.map(it => "{it}").join("")}4-{tempo}")
  if is_looping { tab.click("Loop") }
  file = download_midi(tab)
  tab.click("Replay")
  wait(30s / tempo)
  for beat in 0..file.beats {
    written = file.notes.filter(it => it.from <= beat < it.until)
    expect voices_sounding() == written.map(it => it.key % 12).sorted() and tab.is_visible("Stop")
    expect voices_started().size == file.notes.count(it => it.from <= beat)
    wait(1m / tempo)
  }

  expect tab.is_visible("Stop") == is_looping
  if is_looping { expect chord_name(tab) == "E♭ major" }
}

test "a piece can be cut, played and saved on a phone, by touch alone" {
  set_time_limit(120s)
  tab = open_blank_tab()
  tab.add_touch_screen()
  tab.resize(390, 844)
  tab.visit("/#C-PP")
  for step, length in ["8 beats", "passing", "8 beats"] {
    tab.tap(frame_at(step))
    tab.tap(role(:menuitemradio, length))
  }

  for _ in 0..20 { tab.tap("Slower") }
  tab.tap("Replay")
  wait(23.9s)
  expect tab.is_visible("Stop")
  wait(0.1s)
  expect voices_with_slides() == "0:0 4:0 7:0" and voices_stopped().is_empty()
  tab.tap("Save MIDI")
  expect becomes_true(10s, () => tab.downloads().size == 1)
  expect read_midi(tab.downloads()[0].body).summary() == "40 for 16: 55 0-16, 60 0-16, 64 0-16"
}
