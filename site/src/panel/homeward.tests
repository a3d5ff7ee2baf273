import test_tabs { BrowserTab, css, open_tab, wait }
import ../helpers { SilentSpeaker, chord_name, frames, open_and_play, play, replay_link, tile }
import ../sound/speaker { Speaker }

with test_tabs, Speaker = SilentSpeaker {}

test "the way home is listed, drawn and walked, and is shorter than turning back" {
  tab = open_and_play("p r p r p")
  expect tab.texts(css(".distance")) == ["3 flips to C major"]
  expect tab.texts(css(".way li")) == ["R A", "P Am", "R C"]
  expect tab.attribute(css(".way-home"), "points") == "234,315 312,360 312,450 390,495"
  expect tab.texts(css(".waypoint")) == ["F♯m", "A", "Am", "C"]
  expect tab.texts(css(".home-mark")) == tab.texts(css(".tile", text: "C"))
  expect tab.count(css(".home-mark[transform='translate(390 495)']")) == 1

  tab.click("Walk me home")
  expect chord_name(tab) == "A major"
  wait(10s)
  expect frames(tab) == "C P Cm R E♭ P E♭m R F♯ P F♯m R A P Am R C"
  expect tab.is_visible("You're home") and tab.is_disabled("Walk me home")
}

test "home is whichever chord was lit first" {
  tab = open_tab("/")
  tab.click(tile("1,0,minor"))
  play(tab, "l")
  expect tab.texts(css(".distance")) == ["1 flip to G minor"]
}

test "asking twice doesn't overshoot, and asking at home does nothing" {
  tab = open_and_play("p l h h")
  wait(10s)
  tab.press("h")
  wait(10s)
  expect frames(tab) == "C P Cm L A♭ L Cm P C"
}

test "a flip, Escape or leaving the tab interrupts the walk home" {
  (key, name) = each(("p", "A minor"), ("escape", "A major"), ("", "A major"))
  tab = open_and_play("p r p r p h")
  if key.is_empty() { tab.hide() } else { tab.press(key) }
  wait(10s)
  tab.show()
  expect chord_name(tab) == name
}

test "a click on a far triangle walks there a flip at a time, and a second click turns it round" {
  tab = open_and_play("")
  tab.click(tile("2,0,major"))
  expect tab.attribute(css(".planned"), "points") == "156,-90 234,-45 312,-90 390,-45"
  wait(10s)
  expect frames(tab) == "C L Em R G L Bm R D"
  tab.click(tile("0,0,major"))
  tab.click(tile("2,0,minor"))
  wait(10s)
  expect frames(tab) == "C L Em R G L Bm R D R Bm R D P Dm"
}

// The way home that the panel lists, such as "L E, P Em, L C". The wall has to show the same.
fn offered(tab: BrowserTab) -> Text {
  expect tab.texts(css(".waypoint"))[1..] == tab.texts(css(".way span"))
  tab.texts(css(".way li")).join(", ")
}

test "the way home goes on through chords that haven't been heard, and H takes it" {
  tab = open_and_play("p l p")
  expect offered(tab) == "L E, P Em, L C"
  expect tab.attribute(css(".way-home"), "points") == "0,180 -78,225 -78,315 -156,360"
  tab.press("h")
  expect offered(tab) == "P Em, L C"
  wait(10s)
  expect tab.texts(css(".tally")) == ["6 flips · 6 of 24 chords"]
  expect tab.has_text(css(".notice"), "That was “Dark magic”.")
}

test "chords that Undo took out don't count as heard" {
  tab = open_and_play("l p l")
  expect offered(tab) == "P A♭, L Cm, P C"
  play(tab, "backspace backspace backspace p l p")
  expect offered(tab) == "L E, P Em, L C"
}

test "chords that a branch took out don't count as heard" {
  tab = replay_link("C-PLPLPL")
  wait(2.5s)
  tab.press("p")
  expect frames(tab) == "C P Cm L A♭ P G♯m" and offered(tab) == "L E, P Em, L C"
}

test "of two ways that are as fresh, L comes before R, and a flip by hand leaves the rest" {
  tab = open_tab("/#C-LRLP")
  expect offered(tab) == "L E♭m, P E♭, R Cm, P C"
  tab.press("l")
  expect offered(tab) == "P E♭, R Cm, P C"
}

test "the way to a minor home is fresh too" {
  expect offered(open_tab("/#Am-PLP")) == "L Fm, P F, L Am"
}

test "the way home is the same after a reload, from a link, and after New walk and Undo" {
  // It's muted, because a page that's unloading can't reach a test's speaker.
  tab = open_and_play("m r p r p")
  way = "R E♭m, P E♭, R Cm, P C"
  expect offered(tab) == way
  tab.reload()
  expect offered(tab) == way
  tab.click("Share")
  expect tab.address() == "/#C-RPRP" and offered(open_tab(tab.address())) == way
  play(tab, "n backspace")
  expect offered(tab) == way
}

test "in a replay only the walk so far counts, for H too, and passing frames are part of it" {
  (code, time) = each(("C-PLPLPL", 3.5s), ("C-PLPLPL-1001111-60", 1.5s))
  tab = replay_link(code)
  wait(time)
  expect chord_name(tab) == "G♯ minor" and offered(tab) == "L E, P Em, L C"
  tab.press("h")
  expect chord_name(tab) == "E major" and not tab.is_visible("Stop")
}

test "a walk to a clicked triangle goes back through chords that have been heard" {
  tab = open_and_play("r l p")
  expect offered(tab) == "R A♭, L Cm, P C"
  tab.click(tile("0,0,major"))
  wait(10s)
  expect frames(tab) == "C R Am L F P Fm P F L Am R C"
}
