import test_tabs { css, open_tab, wait }
import ../helpers { SilentSpeaker, frames, open_and_play, voices_started, voices_stopped }
import ../sound/speaker { Speaker }

with test_tabs, Speaker = SilentSpeaker {}

test "on a dark wall, a scene lets C major be heard first, and then goes round and is named" {
  tab = open_tab("/")
  tab.click("Dark magic")
  expect frames(tab) == "C" and tab.attribute("Dark magic", "aria-pressed") == "true"
  wait(20s)
  expect frames(tab) == "C P Cm L A♭ P G♯m L E P Em L C"
  expect tab.texts(css(".notice"))
    == ["Home again after 6 flips, at different windows. That was “Dark magic”."]
  expect tab.attribute("Dark magic", "aria-pressed") == "false"
}

test "the end credits visit every chord, and come back to where they began" {
  tab = open_and_play("p")
  tab.click("End credits")
  wait(1m)
  expect tab.texts(css(".tally")) == ["25 flips · 24 of 24 chords"]
  expect tab.texts(css(".mood")) == ["A cloud crosses the moon."]
}

test "a second click stops a scene, and another scene takes over from it" {
  tab = open_and_play("")
  tab.click("The chase")
  tab.click("End credits")
  expect tab.texts(css(".cue-sheet [aria-pressed=true]")) == ["End credits R L × 12"]
  tab.click("End credits")
  wait(1m)
  expect frames(tab) == "C P Cm R E♭" and tab.count(css(".cue-sheet [aria-pressed=true]")) == 0
}

test "a scene keeps its pace, and is still sung after more than one breath" {
  tab = open_and_play("")
  tab.click("End credits")
  wait(20.2s)
  expect tab.texts(css(".tally")) == ["17 flips · 18 of 24 chords"]
  expect voices_started().size == 3 + 17 and voices_stopped().size == 17
}
