import test_tabs { css, open_tab }
import ../helpers { SilentSpeaker, bells_rung, open_and_play, play, singers, tile, window_at }
import ../sound/speaker { Speaker }

with test_tabs, Speaker = SilentSpeaker {}

test "windows rise by fifths to the right, and by major thirds up the wall" {
  tab = open_tab("/")
  along = ["-1,0", "0,0", "1,0", "2,0"].flat_map(at => tab.texts(window_at(at)))
  expect along == ["F", "C", "G", "D"]
  upward = ["0,-1", "0,0", "0,1", "0,2"].flat_map(at => tab.texts(window_at(at)))
  expect upward == ["G♯/A♭", "C", "E", "G♯/A♭"]
  expect tab.texts(tile("0,0,major")) == ["C"] and tab.texts(tile("1,0,minor")) == ["Gm"]
}

test "a triangle lights its three windows, and just those with the same names glow too" {
  tab = open_tab("/")
  expect tab.count(css(".window.singing, .window.glowing")) == 0
  tab.click(tile("-1,1,minor"))
  expect singers(tab) == "A C E"
  for name in ["A", "C", "E"] {
    expect tab.count(css(".window.glowing", text: name))
      == tab.count(css(".window", text: name)) - 1
  }

  expect tab.texts(css(".window.glowing")).all(name => name is "A" | "C" | "E")
}

test "a key does all that a click does on any window, whether or not a chord is lit" {
  // Four columns of three floors have every note once.
  (window, keys) = (window_at("{each(-1..3)},{each(-1..2)}"), each("", "p"))
  (by_mouse, by_key) = (open_tab("/"), open_tab("/"))
  for tab in [by_mouse, by_key] { play(tab, keys) }
  name = by_key.texts(window).join("")
  by_mouse.click(window)
  by_key.press((if name.contains("♯") { "shift+" } else { "" }) + name[..1].lower_ascii())

  rung = bells_rung()
  expect rung.size == 2 and rung[0] == rung[1]
  expect by_key.texts(css(".window.glowing")) == by_mouse.texts(css(".window.glowing"))
  expect by_key.screen() == by_mouse.screen()
}

test "the triangle folds over the edge that stays lit, and a note floats to the new singer" {
  set_time_limit(120s)  // Reading a style needs Chromium.
  (key, hinge, from, to) = each(
    ("p", "0deg", "78px -135px", "78px 135px"),
    ("l", "60deg", "0px 0px", "234px -135px"),
    ("r", "-60deg", "156px 0px", "-78px -135px"),
    ("p l backspace", "60deg", "-78px 135px", "156px;"),  // Chromium leaves out a last 0px.
  )
  tab = open_and_play(key)
  expect (tab.attribute(css(".lit"), "style") else "").contains("--hinge: {hinge}")
  flight = tab.attribute(css(".handoff"), "style") else ""
  expect flight.contains("--from: {from}") and flight.contains("translate: {to}")
}

test "a far jump fades in, unless a replay makes it" {
  tab = open_tab("/#C-RLRLRL-1000001-200")
  expect tab.count(css(".fading")) == 1
  for label in ["Replay", "Stop"] {
    tab.click(label)
    expect tab.count(css(".fading")) == 0
  }

  tab.click("New walk")
  expect tab.count(css(".fading")) == 1
}

test "each singer throws their own color on the wall, and rests when hushed" {
  tab = open_and_play("")
  for sung in [0, 4, 7] {
    expect tab.count(css(".halo.singing[fill='url(#halo-{sung})']")) == 1
  }

  expect tab.count(css(".hushed .singer")) == 0
  tab.press("escape")
  expect tab.count(css(".hushed .singer")) == 3
}

test "the lit triangle is named, to a screen reader too, and has a house wherever it's home" {
  tab = open_and_play("p l p l p")
  expect tab.texts(css(".lit-name")) == ["Em"] and tab.count(css(".lit-name path")) == 0
  expect tab.texts(css(".subtitles .sr-only")) == ["E minor."]
  tab.press("l")
  expect tab.texts(css(".lit-name")) == ["C"] and tab.count(css(".lit-name path")) == 1
}
