import test_tabs { css, open_tab, wait }
import ../helpers { SilentSpeaker, chord_name, open_and_play, play, window_at }

with test_tabs, Speaker = SilentSpeaker {}

fn started() -> List<Int> { Speaker.start.calls.map(call => Int(call.args.sung)) }

fn stopped() -> List<Int> { Speaker.stop.calls.map(call => Int(call.args.sung)) }

test "at each flip two voices carry on, and the third slides to its neighbor" {
  _ = open_and_play("p l r")
  expect started() == [0, 4, 7, 3, 8, 5] and stopped() == [4, 7, 3]
  expect Speaker.start.calls.map(call => call.args.slide) == [0, 0, 0, -1, 1, 2]
}

test "a chord ends twenty seconds after the last flip, and the next flip brings everyone back" {
  tab = open_and_play("")
  wait(15s)
  tab.press("r")
  wait(19s)
  expect stopped() == [7]
  wait(2s)
  expect stopped() == [7, 9, 0, 4]
  tab.press("l")
  expect started() == [0, 4, 7, 9, 5, 9, 0]
}

test "nothing sounds while it's muted, and then the chord that's lit comes back" {
  tab = open_and_play("m p")
  tab.click(window_at("2,0"))
  tab.click("Organ")
  expect started() == [0, 4, 7] and stopped() == [0, 4, 7] and Speaker.chime.calls.is_empty()
  tab.click("Mute")
  expect started() == [0, 4, 7, 0, 3, 7]
}

test "another ensemble takes over the whole chord, and the keys still flip" {
  tab = open_and_play("")
  tab.click("Strings")
  play(tab, "right")
  expect started() == [0, 4, 7, 0, 4, 7, 11] and stopped() == [0, 4, 7, 0]
  expect Speaker.start.calls.count(call => call.args.ensemble == :strings) == 4
}

test "Escape hushes the residents, and so does leaving the tab" {
  tab = open_and_play("")
  if each(true, false) { tab.press("escape") } else { tab.hide() }
  expect stopped() == [0, 4, 7]
}

test "a knock rings a window's note, and for a moment all its namesakes glow" {
  tab = open_tab("/")
  tab.click(window_at("2,0"))
  expect Speaker.chime.calls.map(call => Int(call.args.rung)) == [2] and started().is_empty()
  expect tab.count(css(".window.glowing")) > 1
  expect tab.texts(css(".window.glowing")) == tab.texts(css(".window", text: "D"))
  wait(2s)
  expect tab.count(css(".window.glowing")) == 0 and chord_name(tab) == ""
}

test "a letter knocks on the window with that name" {
  tab = open_tab("/")
  tab.press("d")
  expect Speaker.chime.calls.map(call => Int(call.args.rung)) == [2]
}

test "a knock glows beside a chord without disturbing it, and a second knock has its full time" {
  tab = open_and_play("")
  tab.click(window_at("2,0"))
  wait(1s)
  tab.click(window_at("-1,0"))
  wait(1s)
  glowing = tab.texts(css(".window.glowing"))
  expect Set.of(glowing).size == 4 and glowing.all(name => name is "C" | "E" | "G" | "F")
  expect started() == [0, 4, 7] and stopped().is_empty()
}
