import test_tabs { css, open_tab, wait }
import ../helpers { SilentSpeaker, frames, open_and_play, play, singers, tile }
import ../sound/speaker { Speaker }

with test_tabs, Speaker = SilentSpeaker {}

test "Undo takes back a flip at a time, and at last puts the lights out" {
  tab = open_and_play("p l backspace")
  expect frames(tab) == "C P Cm" and singers(tab) == "C D♯/E♭ G"
  tab.click("Undo")
  expect frames(tab) == "C"
  play(tab, "ctrl+z ctrl+z")
  expect singers(tab) == "" and tab.is_disabled("Undo")
  expect Speaker.stop.calls.size == Speaker.start.calls.size
}

test "Undo tells the handoff that's heard, which is the last flip's in reverse" {
  tab = open_and_play("p l r backspace")
  expect tab.texts(css(".subtitle"))
    == ["A♭ and C keep singing. F hands off to E♭, two semitones down."]
}

test "a jump to the end of a replay isn't told as a handoff" {
  tab = open_and_play("p l r")
  tab.click("Replay")
  tab.click("Stop")
  expect tab.texts(css(".subtitle")) == ["F, A♭ and C light up. Flip them with P, L or R."]
  expect tab.count(css(".handoff, .lit.flipped")) == 0
}

test "one Undo brings back a walk that was cleared, even if it was cleared twice" {
  tab = open_and_play("p l n n")
  expect frames(tab) == "" and tab.is_disabled("New walk")
  tab.click("Undo")
  expect frames(tab) == "C P Cm L A♭"
}

test "a walk home doesn't carry on into a new walk" {
  tab = open_and_play("p r p h")
  tab.click("New walk")
  tab.click(tile("1,0,major"))
  wait(10s)
  expect frames(tab) == "G"
}

test "Make this home begins a walk from the chord that's lit" {
  tab = open_and_play("p l")
  tab.click("Make this home")
  play(tab, "r")
  expect frames(tab) == "A♭ R Fm" and tab.texts(css(".distance")) == ["1 flip to A♭ major"]
}

test "the camera comes back from far away for a new walk" {
  tab = open_and_play("right ".repeat(20) + "n p")
  expect singers(tab) == "C E G"
}

test "on a dark wall, the keys for a walk do nothing" {
  tab = open_tab("/")
  play(tab, "h backspace n escape m m")
  expect frames(tab) == "" and tab.is_disabled("Undo") and Speaker.start.calls.is_empty()
}

test "a replay sings the walk again from its start, and adds nothing to it" {
  tab = open_and_play("p l r")
  tab.click("Replay")
  expect frames(tab) == "C" and singers(tab) == "C E G"
  sung_before = Speaker.start.calls.size
  wait(1.5s)
  expect frames(tab) == "C P Cm"
  wait(5s)
  expect frames(tab) == "C P Cm L A♭ R Fm" and tab.is_enabled("Replay")
  expect Speaker.start.calls[sung_before..].map(call => Int(call.args.sung)) == [3, 8, 5]
  tab.click("Undo")
  expect frames(tab) == "C P Cm L A♭"
}

test "a replay that's stopped or cleared loses none of the walk" {
  tab = open_and_play("p l r")
  tab.click("Replay")
  wait(1.5s)
  for label in each("Stop", "New walk,Undo").split(',') { tab.click(label) }
  expect frames(tab) == "C P Cm L A♭ R Fm"
  wait(1s)
  expect frames(tab) == "C P Cm L A♭ R Fm"
}

test "a flip during a replay branches off, and Undo gets back to the old ending" {
  tab = open_and_play("p l r")
  tab.click("Replay")
  wait(1.5s)
  play(tab, "r")
  wait(5s)
  expect frames(tab) == "C P Cm R E♭"
  play(tab, "backspace backspace")
  expect frames(tab) == "C P Cm L A♭ R Fm"
}

test "asking to go where the light already is leaves a replay to carry on at its own pace" {
  tab = open_and_play("p l r")
  tab.click("Replay")
  if each(true, false) { tab.press("h") } else { tab.click(tile("0,0,major")) }
  wait(1.5s)
  expect frames(tab) == "C P Cm"
  wait(5s)
  expect frames(tab) == "C P Cm L A♭ R Fm"
}

test "Undo takes back one flip of a walk home, and calls off the rest" {
  tab = open_and_play("p r p h")
  wait(1.5s)
  play(tab, "backspace")
  wait(10s)
  expect frames(tab) == "C P Cm R E♭ P E♭m P E♭"
}

test "Undo gets the old home back" {
  tab = open_and_play("p l")
  tab.click("Make this home")
  play(tab, "backspace")
  expect frames(tab) == "C P Cm L A♭"
}

test "when the lights go out far away, the camera comes back to the invitation" {
  tab = open_and_play("right ".repeat(20))
  expect tab.count(tile("0,0,major")) == 0
  play(tab, "n")
  expect tab.count(tile("0,0,major")) == 1
}
