// Replay, with Loop off. loop.tests has it on, and reel.tests has what the strip shows meanwhile.
import test_tabs { css, wait }
import ../helpers {
  SilentSpeaker, chord_name, frames, give_length, give_tempo, lengths, open_and_play, play,
  replay_link, singers, tile, voices_started, voices_stopped, voices_with_slides,
}
import ../sound/speaker { Speaker }

with test_tabs, Speaker = SilentSpeaker {}

// What a replay sings, and when.

test "a replay sings the walk again from its start, and adds nothing to it" {
  tab = open_and_play("p l r")
  tab.click("Replay")
  expect frames(tab) == "C" and singers(tab) == "C E G"
  sung_before = voices_started().size
  wait(1.5s)
  expect frames(tab) == "C P Cm"
  wait(5s)
  expect frames(tab) == "C P Cm L A♭ R Fm" and tab.is_enabled("Replay")
  expect voices_started()[sung_before..] == [3, 8, 5]
  tab.click("Undo")
  expect frames(tab) == "C P Cm L A♭"
}

test "a link with no lengths or tempo is replayed a flip a second" {
  tab = replay_link("C-LP")
  wait(0.99s)
  expect voices_with_slides() == "0:0 4:0 7:0"
  wait(1s)
  expect voices_with_slides() == "0:0 4:0 7:0 11:-1"
  expect tab.is_visible("E and G keep singing. C hands off to B, one semitone down.")
  wait(20ms)
  expect voices_with_slides() == "0:0 4:0 7:0 11:-1 8:1"
}

test "a replay holds each frame for its length, and goes straight over a passing one" {
  tab = replay_link("C-LP-402-120")
  always(
    () => chord_name(tab) != "E minor",
    () => {
      wait(1.99s)
      expect singers(tab) == "C E G" and voices_with_slides() == "0:0 4:0 7:0"
      wait(20ms)
    },
  )

  expect singers(tab) == "B E G♯/A♭"
  expect voices_with_slides() == "0:0 4:0 7:0 8:1 11:-1" and voices_stopped() == [0, 7]
  expect tab.texts(css(".subtitle")) == ["C major to E major, by L P. E keeps singing."]
  wait(980ms)
  expect tab.is_visible("Stop")
  wait(20ms)
  expect tab.is_visible("Replay") and tab.texts(css(".tally")) == ["2 flips · 3 of 24 chords"]
  wait(18.9s)
  expect voices_stopped() == [0, 7]
  wait(200ms)
  expect voices_stopped() == [0, 7, 4, 8, 11]
}

test "the twenty-second limit doesn't cut a replay short" {
  _ = replay_link("C-PP-808-40")
  wait(24s)
  expect voices_with_slides() == "0:0 4:0 7:0" and voices_stopped().is_empty()
}

// Cuts, which go over passing frames.

test "between chords that share no note, all three voices slide" {
  tab = replay_link("C-PLP-1001-60")
  wait(1.1s)
  expect voices_with_slides() == "0:0 4:0 7:0 8:1 11:-1 3:-1" and voices_stopped() == [0, 4, 7]
  expect tab.texts(css(".subtitle")) == ["C major to G♯ minor, by P L P. Every voice slides."]
  play(tab, "r")
  expect tab.texts(css(".subtitle"))
    == ["B and D♯ keep singing. G♯ hands off to F♯, two semitones down."]
}

test "a cut that lands next door is still told as a cut" {
  tab = replay_link("C-LLP-1001-60")
  wait(1.1s)
  expect tab.texts(css(".subtitle")) == ["C major to C minor, by L L P. C and G keep singing."]
}

test "a cut's subtitle stays through Mute and a new tempo, but not through Undo" {
  tab = replay_link("C-LP-402-120")
  wait(4s)
  cut = "C major to E major, by L P. E keeps singing."
  expect tab.is_visible("Replay") and tab.texts(css(".subtitle")) == [cut]
  tab.press("m")
  expect tab.texts(css(".subtitle")) == [cut]
  tab.click("Faster")
  expect tab.value("Tempo") == "121" and tab.texts(css(".subtitle")) == [cut]
  tab.click("Undo")
  expect tab.value("Tempo") == "120"
  expect tab.texts(css(".subtitle")) == ["E, G♯ and B light up. Flip them with P, L or R."]
}

// What a replay carries on through.

test "asking to go where the light already is leaves a replay to carry on at its own pace" {
  tab = open_and_play("p l r")
  tab.click("Replay")
  if each(true, false) { tab.press("h") } else { tab.click(tile("0,0,major")) }
  wait(1.5s)
  expect frames(tab) == "C P Cm"
  wait(5s)
  expect frames(tab) == "C P Cm L A♭ R Fm"
}

test "asking to go where the light already is doesn't stretch a long frame" {
  tab = replay_link("C-LP-402-60")
  wait(3s)
  if each(true, false) { tab.press("h") } else { tab.click(tile("0,0,major")) }
  wait(1.1s)
  expect chord_name(tab) == "E major"
}

test "in a replay, a new length or tempo counts from the next frame on" {
  set_time_limit(120s)
  tab = replay_link("C-LPR-4111-60")
  wait(1s)
  give_length(tab, 0, "1 beat")
  give_tempo(tab, "120")
  wait(2.99s)
  expect chord_name(tab) == "C major"
  wait(20ms)
  expect chord_name(tab) == "E minor"
  wait(500ms)
  expect chord_name(tab) == "E major"
}

test "a new tempo times the rest of a replay from the next frame's start" {
  tab = replay_link("C-PL-444-60")
  wait(1s)
  give_tempo(tab, "120")
  wait(1s)
  for (ending, next) in [("C major", "C minor"), ("C minor", "A♭ major")] {
    wait(1.99s)
    expect chord_name(tab) == ending
    wait(10ms)
    expect chord_name(tab) == next
  }

  wait(1.99s)
  expect tab.is_visible("Stop")
  wait(10ms)
  expect tab.is_visible("Replay")
}

// Ending a replay early.

test "a replay that's stopped or cleared loses none of the walk" {
  tab = open_and_play("p l r")
  tab.click("Replay")
  wait(1.5s)
  for label in each("Stop", "New walk,Undo").split(',') { tab.click(label) }
  expect frames(tab) == "C P Cm L A♭ R Fm"
  wait(1s)
  expect frames(tab) == "C P Cm L A♭ R Fm"
}

test "a jump to the end of a replay isn't told as a handoff" {
  tab = open_and_play("p l r")
  tab.click("Replay")
  tab.click("Stop")
  expect tab.texts(css(".subtitle")) == ["F, A♭ and C light up. Flip them with P, L or R."]
  expect tab.count(css(".handoff, .lit.flipped")) == 0
}

test "Make this home ends a replay, and Undo brings back the part that was heard and then the rest" {
  tab = replay_link("C-PLR-4444-120")
  wait(2.5s)
  expect chord_name(tab) == "C minor"
  tab.click("Make this home")
  expect tab.is_visible("Replay") and frames(tab) == "Cm"
  expect lengths(tab) == "1 beat" and tab.value("Tempo") == "60"
  tab.click("Undo")
  expect frames(tab) == "C P Cm"
  expect lengths(tab) == "4 beats, 4 beats" and tab.value("Tempo") == "120"
  tab.click("Undo")
  expect frames(tab) == "C P Cm L A♭ R Fm"
  expect lengths(tab) == "4 beats, 4 beats, 4 beats, 4 beats" and tab.value("Tempo") == "120"
}

// Branching off from a replay.

test "a flip during a replay branches off, and Undo gets back to the old ending" {
  tab = open_and_play("p l r")
  tab.click("Replay")
  wait(1.5s)
  play(tab, "r")
  wait(5s)
  expect frames(tab) == "C P Cm R E♭"
  play(tab, "backspace backspace")
  expect frames(tab) == "C P Cm L A♭ R Fm"
}

test "a flip during a replay's last frame is one step for Undo" {
  tab = replay_link("C-LP-108-60")
  wait(2s)
  play(tab, "r backspace")
  expect frames(tab) == "C L Em P E"
  play(tab, "backspace")
  expect frames(tab) == ""
}

test "a branch keeps the tempo and the lengths, even of a frame that was made passing as it was sung" {
  set_time_limit(120s)
  tab = replay_link("C-LPR-2418-120")
  wait(1.5s)
  give_length(tab, 1, "passing")
  expect chord_name(tab) == "E minor" and tab.is_visible("Stop")
  play(tab, "r")
  expect lengths(tab) == "2 beats, passing, 1 beat" and tab.value("Tempo") == "120"
  play(tab, "backspace")
  expect lengths(tab) == "2 beats, 1 beat"
  play(tab, "backspace")
  expect lengths(tab) == "2 beats, passing, 1 beat, 8 beats"
}

test "a walk home, a walk to a triangle or a scene keeps the passing frame that it branches from" {
  set_time_limit(120s)
  way = each("home", "triangle", "scene")
  tab = replay_link("C-LPR-2818-120")
  wait(1.5s)
  give_length(tab, 1, "passing")
  expect chord_name(tab) == "E minor"
  match way {
    "home" => tab.press("h")
    "triangle" => tab.click(tile("0,0,major"))
    else => tab.click("End credits")
  }

  expect frames(tab) == if way == "scene" { "C L Em R G" } else { "C L Em L C" }
  expect lengths(tab) == "2 beats, passing, 1 beat" and tab.value("Tempo") == "120"
}
