import test_tabs { css, open_tab, role, wait }
import ../helpers {
  SilentSpeaker, chord_name, frame_at, frames, give_length, lengths, open_and_play, play,
  voices_started,
}
import ../sound/speaker { Speaker }

with test_tabs, Speaker = SilentSpeaker {}

test "a frame shows its length, and each change is one step for Undo" {
  set_time_limit(120s)
  tab = open_and_play("l p")
  expect lengths(tab) == "1 beat, 1 beat, 1 beat"
  give_length(tab, 0, "4 beats")
  give_length(tab, 1, "passing")
  give_length(tab, 1, "passing")
  expect lengths(tab) == "4 beats, passing, 1 beat" and frames(tab) == "C L Em P E"
  expect tab.name_of(frame_at(1)) == "Frame 2, E minor, passing"
  expect tab.texts(css(".tally")) == ["2 flips · 3 of 24 chords"]
  expect tab.texts(css(".station")).sorted() == ["C", "E", "Em"]
  play(tab, "backspace")
  expect lengths(tab) == "4 beats, 1 beat, 1 beat"
  play(tab, "backspace")
  expect lengths(tab) == "1 beat, 1 beat, 1 beat"
}

test "the first and last frames can't be passing, until the walk goes on from the last" {
  set_time_limit(120s)
  tab = open_tab("/#C-LP-402-120")
  for step in [0, 2] {
    tab.click(frame_at(step))
    expect tab.is_disabled(role(:menuitemradio, "passing"))
    tab.press("escape")
  }

  play(tab, "h")
  wait(2s)
  expect voices_started() == [4, 7, 11, 0]
  expect lengths(tab) == "4 beats, passing, 2 beats, 1 beat, 1 beat"
  give_length(tab, 2, "passing")
  expect lengths(tab) == "4 beats, passing, passing, 1 beat, 1 beat"
  tab.click("Undo")
  expect lengths(tab) == "4 beats, passing, 2 beats, 1 beat, 1 beat"
  expect frames(tab) == "C L Em P E P Em L C"
}

test "changing a length starts no sound, and doesn't call off a walk home" {
  set_time_limit(120s)
  tab = open_tab("/#C-PRPR")
  give_length(tab, 1, "8 beats")
  expect voices_started().is_empty()
  play(tab, "h")
  give_length(tab, 4, "passing")
  wait(3.1s)
  expect chord_name(tab) == "C major" and tab.texts(css(".length"))[4] == "passing"
}

test "the keys reach each frame and set its length, without flipping" {
  set_time_limit(120s)
  tab = open_and_play("l p")
  tab.focus(css(".film"))
  play(tab, "tab")
  expect tab.is_focused(frame_at(2))
  play(tab, "left enter end enter")
  play(tab, "home down")
  play(tab, "home down down enter")
  expect lengths(tab) == "4 beats, passing, 1 beat" and frames(tab) == "C L Em P E"
  play(tab, "right r")
  expect tab.is_focused(frame_at(1)) and chord_name(tab) == "C♯ minor"
}

test "frames that are too early for the strip keep their lengths" {
  set_time_limit(120s)
  tab = open_tab("/#C-{"RL".repeat(60)}-80{"1".repeat(119)}-60")
  give_length(tab, 120, "2 beats")
  tab.click("Share")
  expect tab.address().ends_with("-80{"1".repeat(118)}2-60") and tab.is_visible("21 earlier")
}
