import test_tabs { css, open_tab, wait }
import ../helpers {
  SilentSpeaker, bells_rung, chord_name, open_and_play, play, voices_started, voices_stopped,
  voices_with_slides, window_at,
}

with test_tabs, Speaker = SilentSpeaker {}

test "at each flip two voices carry on, and the third slides to its neighbor" {
  _ = open_and_play("p l r")
  expect voices_started() == [0, 4, 7, 3, 8, 5] and voices_stopped() == [4, 7, 3]
  expect voices_with_slides() == "0:0 4:0 7:0 3:-1 8:1 5:2"
}

test "a chord ends twenty seconds after the last flip, and the next flip brings everyone back" {
  tab = open_and_play("")
  wait(15s)
  tab.press("r")
  wait(19s)
  expect voices_stopped() == [7]
  wait(2s)
  expect voices_stopped() == [7, 9, 0, 4]
  tab.press("l")
  expect voices_started() == [0, 4, 7, 9, 5, 9, 0]
}

test "nothing sounds while it's muted, and then the chord that's lit comes back" {
  tab = open_and_play("m p")
  tab.click(window_at("2,0"))
  tab.click("Organ")
  expect voices_started() == [0, 4, 7] and voices_stopped() == [0, 4, 7] and bells_rung().is_empty()
  tab.click("Mute")
  expect voices_started() == [0, 4, 7, 0, 3, 7]
}

test "another ensemble takes over the whole chord, and the keys still flip" {
  tab = open_and_play("")
  tab.click("Strings")
  play(tab, "right")
  expect voices_started() == [0, 4, 7, 0, 4, 7, 11] and voices_stopped() == [0, 4, 7, 0]
  expect Speaker.start.calls.count(call => call.args.ensemble == :strings) == 4
}

test "Escape hushes the residents, and so does leaving the tab" {
  tab = open_and_play("")
  if each(true, false) { tab.press("escape") } else { tab.hide() }
  expect voices_stopped() == [0, 4, 7]
}

test "a knock rings a window's note, and for a moment all its namesakes glow" {
  tab = open_tab("/")
  tab.click(window_at("2,0"))
  expect bells_rung() == [2] and voices_started().is_empty()
  expect tab.count(css(".window.glowing")) > 1
  expect tab.texts(css(".window.glowing")) == tab.texts(css(".window", text: "D"))
  wait(2s)
  expect tab.count(css(".window.glowing")) == 0 and chord_name(tab) == ""
}

test "a letter knocks on the window with that name" {
  tab = open_tab("/")
  tab.press("d")
  expect bells_rung() == [2]
}

test "a knock glows beside a chord without disturbing it, and a second knock has its full time" {
  tab = open_and_play("")
  tab.click(window_at("2,0"))
  wait(1s)
  tab.click(window_at("-1,0"))
  wait(1s)
  glowing = tab.texts(css(".window.glowing"))
  expect Set.of(glowing).size == 4 and glowing.all(name => name is "C" | "E" | "G" | "F")
  expect voices_started() == [0, 4, 7] and voices_stopped().is_empty()
}
