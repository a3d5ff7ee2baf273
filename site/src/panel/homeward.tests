import test_tabs { css, open_tab, wait }
import ../helpers { SilentSpeaker, chord_name, frames, open_and_play, play, tile }
import ../sound/speaker { Speaker }

with test_tabs, Speaker = SilentSpeaker {}

test "the way home is listed, drawn and walked, and is shorter than turning back" {
  tab = open_and_play("p r p r p")
  expect tab.texts(css(".distance")) == ["3 flips to C major"]
  expect tab.texts(css(".way li")) == ["R A", "P Am", "R C"]
  expect tab.attribute(css(".way-home"), "points") == "234,315 312,360 312,450 390,495"
  expect tab.texts(css(".waypoint")) == ["F♯m", "A", "Am", "C"]
  expect tab.texts(css(".home-mark")) == tab.texts(css(".tile", text: "C"))
  expect tab.count(css(".home-mark[transform='translate(390 495)']")) == 1

  tab.click("Walk me home")
  expect chord_name(tab) == "A major"
  wait(10s)
  expect frames(tab) == "C P Cm R E♭ P E♭m R F♯ P F♯m R A P Am R C"
  expect tab.is_visible("You're home") and tab.is_disabled("Walk me home")
}

test "home is whichever chord was lit first" {
  tab = open_tab("/")
  tab.click(tile("1,0,minor"))
  play(tab, "l")
  expect tab.texts(css(".distance")) == ["1 flip to G minor"]
}

test "asking twice doesn't overshoot, and asking at home does nothing" {
  tab = open_and_play("p l h h")
  wait(10s)
  tab.press("h")
  wait(10s)
  expect frames(tab) == "C P Cm L A♭ L Cm P C"
}

test "a flip, Escape or leaving the tab interrupts the walk home" {
  (key, name) = each(("p", "A minor"), ("escape", "A major"), ("", "A major"))
  tab = open_and_play("p r p r p h")
  if key.is_empty() { tab.hide() } else { tab.press(key) }
  wait(10s)
  tab.show()
  expect chord_name(tab) == name
}

test "a click on a far triangle walks there a flip at a time, and a second click turns it round" {
  tab = open_and_play("")
  tab.click(tile("2,0,major"))
  expect tab.attribute(css(".planned"), "points") == "156,-90 234,-45 312,-90 390,-45"
  wait(10s)
  expect frames(tab) == "C L Em R G L Bm R D"
  tab.click(tile("0,0,major"))
  tab.click(tile("2,0,minor"))
  wait(10s)
  expect frames(tab) == "C L Em R G L Bm R D R Bm R D P Dm"
}
