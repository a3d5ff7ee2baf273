import test_tabs { css, open_tab, wait }
import ../helpers {
  SilentSpeaker, frames, lengths, open_and_play, play, singers, voices_started, voices_stopped,
}
import ../sound/speaker { Speaker }

with test_tabs, Speaker = SilentSpeaker {}

test "the link has the whole walk, even in the middle of a replay" {
  tab = open_and_play("p l r")
  tab.click("Replay")
  tab.click("Share")
  expect (tab.copied() else "").ends_with("/#C-PLR")
  expect frames(tab) == "C" and tab.is_visible("Stop")
}

test "a link opens its walk in silence, and offers to play it" {
  tab = open_tab("/#Gm-LP")
  expect frames(tab) == "Gm L E♭ P E♭m" and voices_started().is_empty()
  expect tab.is_visible("This link holds a walk of 2 flips.")
  tab.click("Play it")
  wait(5s)
  expect voices_started() == [7, 10, 2, 3, 6]
  expect tab.is_visible("The villain sweeps in.")
  tab.click("Undo")
  expect frames(tab) == ""
}

test "a link that lands next door shows that handoff in silence, and one Undo takes all of it back" {
  tab = open_and_play("")
  tab.visit("/#C-LRPLR-211114-90")
  expect voices_started().size == 3 and voices_stopped() == [0, 4, 7]
  expect tab.texts(css(".subtitle"))
    == ["C and G keep singing. E hands off to E♭, one semitone down."]
  tab.click("Undo")
  expect frames(tab) == "C" and lengths(tab) == "1 beat" and tab.value("Tempo") == "60"
}

test "a reload keeps the walk, though it has gone on since it was shared" {
  // It's muted, because a page that's unloading can't reach a test's speaker.
  tab = open_and_play("m p l")
  if each(false, true) { tab.click("Share") }
  play(tab, "r")
  tab.reload()
  expect frames(tab) == "C P Cm L A♭ R Fm"
}

test "a walk that's far away comes back in view and in silence, and only in its own tab" {
  tab = open_and_play("m " + "right ".repeat(20))
  tab.reload()
  expect singers(tab) == "A♯/B♭ D F" and tab.count(css(".hushed")) == 1
  expect tab.is_disabled("Undo") and frames(open_tab("/")) == ""
}

test "a link can be opened again after its walk has been left" {
  tab = open_tab("/#Gm-LP")
  play(tab, "n p r")
  expect not tab.is_visible("Play it")
  tab.visit("/#Gm-LP")
  expect frames(tab) == "Gm L E♭ P E♭m" and tab.is_visible("Play it")
}

test "a damaged link says so, and leaves the page ready to play" {
  tab = open_tab("/#C-PLX")
  expect tab.is_visible("That link doesn't hold a walk.") and tab.is_visible("Light C major")
}

test "a very long walk keeps its tally, and shows its last hundred frames" {
  tab = open_tab("/#C-{"RL".repeat(1200)}")
  play(tab, "p")
  expect tab.texts(css(".tally")) == ["2,401 flips · 24 of 24 chords"]
  expect tab.count(css(".still")) == 100 and tab.is_visible("2,302 earlier")
  expect frames(tab).ends_with("R Em L C P Cm")
}
