// Undo, and the two ways to begin again. Replay and Share have files of their own.
import test_tabs { css, open_tab, wait }
import ../helpers {
  SilentSpeaker, chord_name, frames, open_and_play, play, singers, tile, voices_sounding,
  voices_started,
}
import ../sound/speaker { Speaker }

with test_tabs, Speaker = SilentSpeaker {}

test "Undo takes back a flip at a time, and at last puts the lights out" {
  tab = open_and_play("p l backspace")
  expect frames(tab) == "C P Cm" and singers(tab) == "C D♯/E♭ G"
  tab.click("Undo")
  expect frames(tab) == "C"
  play(tab, "ctrl+z ctrl+z")
  expect singers(tab) == "" and tab.is_disabled("Undo")
  expect voices_sounding().is_empty()
}

test "Undo tells the handoff that's heard, which is the last flip's in reverse" {
  tab = open_and_play("p l r backspace")
  expect tab.texts(css(".subtitle"))
    == ["A♭ and C keep singing. F hands off to E♭, two semitones down."]
}

test "Undo takes back one flip of a walk home, and calls off the rest" {
  tab = open_and_play("p r p h")
  wait(1.5s)
  play(tab, "backspace")
  wait(10s)
  expect frames(tab) == "C P Cm R E♭ P E♭m P E♭"
}

test "Undo keeps the last thousand steps" {
  set_time_limit(5m)
  tab = open_and_play("p ".repeat(1005) + "backspace ".repeat(1000))
  expect tab.texts(css(".tally")) == ["5 flips · 2 of 24 chords"]
  expect chord_name(tab) == "C minor" and tab.is_disabled("Undo")
}

test "one Undo brings back a walk that was cleared, even if it was cleared twice" {
  tab = open_and_play("p l n n")
  expect frames(tab) == "" and tab.is_disabled("New walk")
  tab.click("Undo")
  expect frames(tab) == "C P Cm L A♭"
}

test "a walk home doesn't carry on into a new walk" {
  tab = open_and_play("p r p h")
  tab.click("New walk")
  tab.click(tile("1,0,major"))
  wait(10s)
  expect frames(tab) == "G"
}

test "the camera comes back from far away for a new walk" {
  tab = open_and_play("right ".repeat(20) + "n p")
  expect singers(tab) == "C E G"
}

test "when the lights go out far away, the camera comes back to the invitation" {
  tab = open_and_play("right ".repeat(20))
  expect tab.count(tile("0,0,major")) == 0
  play(tab, "n")
  expect tab.count(tile("0,0,major")) == 1
}

test "on a dark wall, the keys for a walk do nothing" {
  tab = open_tab("/")
  play(tab, "h backspace n escape m m")
  expect frames(tab) == "" and tab.is_disabled("Undo") and voices_started().is_empty()
}

test "Make this home begins a walk from the chord that's lit" {
  tab = open_and_play("p l")
  tab.click("Make this home")
  play(tab, "r")
  expect frames(tab) == "A♭ R Fm" and tab.texts(css(".distance")) == ["1 flip to A♭ major"]
}

test "Undo gets the old home back" {
  tab = open_and_play("p l")
  tab.click("Make this home")
  play(tab, "backspace")
  expect frames(tab) == "C P Cm L A♭"
}
