import test_tabs { css, open_tab, wait }
import ../helpers { SilentSpeaker, frames, open_and_play, play, replay_link }
import ../sound/speaker { Speaker }

with test_tabs, Speaker = SilentSpeaker {}

test "the film, the tally, the subtitle and the line on the wall all tell the same walk" {
  tab = open_and_play("p l r")
  expect frames(tab) == "C P Cm L A♭ R Fm"
  expect tab.texts(css(".tally")) == ["3 flips · 4 of 24 chords"]
  expect tab.is_visible("A♭ and C keep singing. E♭ hands off to F, two semitones up.")
  expect tab.attribute(css(".walked"), "points") == "78,-45 78,45 0,90 -78,45"
  expect tab.texts(css(".station")).sorted() == ["A♭", "C", "Cm", "Fm"]
}

test "a return is announced once, and stays marked" {
  tab = open_and_play("r p l p l p")
  expect tab.count(css(".notice, .again, .echo")) == 0
  play(tab, "l")
  expect tab.texts(css(".notice"))
    == ["A minor again after 6 flips, at different windows. That was “Dark magic”."]
  expect tab.attribute(css(".echo"), "d") == "M 0 -90 Q -18 -370 234 -495"
  play(tab, "r r r l")
  expect tab.count(css(".notice, .echo")) == 0
  expect tab.texts(css(".film .again :is(small, .still)")).join(" ") == "L Am R C R Am R C"
  expect tab.count(css(".still > svg")) == 3  // Each frame of C major has a house.
  expect tab.texts(css(".station.again")).sorted() == ["Am", "Am", "C", "C"]
  expect tab.texts(css(".tally")) == ["11 flips · 8 of 24 chords"]
}

test "before the first chord, the film says what it's for" {
  tab = open_tab("/")
  expect tab.is_visible("Each chord that you visit will leave a frame here.")
}

test "during a replay the strip shows the frames to come, and marks the one being sung" {
  tab = replay_link("C-LPR-1021-60")
  expect tab.texts(css(".film [aria-current=true]")) == ["C 1 beat"]
  expect tab.texts(css(".to-come")) == ["L Em passing", "P E 2 beats", "R C♯m 1 beat"]
  wait(1.5s)
  expect tab.texts(css(".film [aria-current=true]")) == ["E 2 beats"]
  expect tab.texts(css(".to-come")) == ["R C♯m 1 beat"]
}

test "a long replay shows the next hundred frames, and counts the rest" {
  set_time_limit(120s)
  tab = replay_link("C-{"RL".repeat(120)}")
  expect frames(tab) == "C" and tab.count(css(".to-come")) == 100 and tab.is_visible("140 later")
}
