// The wide shot measures the stage, so these run in Chromium.
import test_tabs { BoundingBox, BrowserTab, becomes_true, css, open_blank_tab, wait }
import ../helpers {
  SilentSpeaker, chord_name, frames, open_and_play, play, tile, voices_started, voices_stopped,
  voices_with_slides, window_at,
}
import ../sound/speaker { Speaker }

with test_tabs, Speaker = SilentSpeaker {}

// The camera settles at once here, since motion is reduced.
fn light_c_major_at(width: Int, height: Int) -> BrowserTab {
  tab = open_blank_tab()
  tab.resize(width, height)
  tab.set_reduced_motion(true)
  tab.visit("/")
  tab.click("Light C major")
  tab
}

fn is_shown_wide(tab: BrowserTab) -> Bool { tab.attribute("Wide shot", "aria-pressed") == "true" }

fn is_inside(inner: BoundingBox, outer: BoundingBox) -> Bool {
  outer.x <= inner.x
    and inner.x + inner.width <= outer.x + outer.width
    and outer.y <= inner.y
    and inner.y + inner.height <= outer.y + outer.height
}

fn count_in_full_view(tab: BrowserTab, target: Str) -> Int {
  picture = tab.bounding_box(css(".stage"))
  covers = tab.bounding_boxes(css(".subtitle, .notice, .stage-controls"))
  tab.bounding_boxes(target)
    .count(it => is_inside(it, picture) and not covers.any(cover => cover.overlaps(it)))
}

fn expect_singers_and_namesakes(tab: BrowserTab, names: [Str]) {
  for name in names {
    expect count_in_full_view(tab, css(".window.singing", text: name)) == 1
    expect count_in_full_view(tab, css(".window.glowing", text: name)) >= 1
  }
}

fn expect_way_home(tab: BrowserTab, chords: Str) {
  expect tab.texts(css(".waypoint")).join(" ") == chords
  expect count_in_full_view(tab, css(".waypoint")) == tab.count(css(".waypoint"))
  expect count_in_full_view(tab, css(".way-home")) == 1
  home = chords.cut_last(' ').1 else chords
  place = tab.attribute(css(".waypoint", text: home), "transform") else ""
  expect count_in_full_view(tab, css(".home-mark[transform='{place}']")) == 1
}

test "the wide shot shows a namesake of each singer, and a second tap restores the view" {
  set_time_limit(120s)
  (width, height) = each((390, 844), (844, 390), (834, 1194), (1280, 800))
  tab = light_c_major_at(width, height)
  close_view = tab.bounding_boxes(css(".window"))
  expect not is_shown_wide(tab)
  tab.tap("Wide shot")
  expect is_shown_wide(tab)
  expect_singers_and_namesakes(tab, ["C", "E", "G"])
  tab.tap("Wide shot")
  expect not is_shown_wide(tab) and tab.bounding_boxes(css(".window")) == close_view
}

test "W shows all four flips from F♯ major to home" {
  set_time_limit(120s)
  (width, height) = each((390, 844), (1280, 800))
  tab = light_c_major_at(width, height)
  play(tab, "p l p r l r w")
  expect_way_home(tab, "F♯ F♯m A Am C")
}

test "the wide shot follows the light, and fits the longest way home on a phone on its side" {
  set_time_limit(120s)
  tab = light_c_major_at(844, 390)
  play(tab, "w r l r l p")
  expect_way_home(tab, "B♭m F♯ E♭m E♭ Cm C")
  expect_singers_and_namesakes(tab, ["A♯/B♭", "C♯/D♭", "F"])
}

test "the wide shot fits a fresh way home that ends far above or below, on a phone on its side" {
  set_time_limit(120s)
  (home, way) = each(("C", "B♭m F♯ F♯m A Am C"), ("Cm", "D F♯m F♯ E♭m E♭ Cm"))
  tab = light_c_major_at(844, 390)
  tab.visit("/#{home}")
  play(tab, "w p r l r p")
  expect_way_home(tab, way)
}

test "the wall answers to taps in the wide shot, which outlasts a new walk but not a reload" {
  set_time_limit(120s)
  tab = light_c_major_at(390, 844)
  tab.tap("Wide shot")
  tab.tap(tile("-1,1,minor"))
  expect frames(tab) == "C R Am"
  tab.tap(window_at("2,0"))
  expect tab.count(css(".window.glowing", text: "D")) == tab.count(css(".window", text: "D"))
  expect count_in_full_view(tab, css(".window.glowing", text: "D")) > 1
  tab.press("n")
  expect chord_name(tab) == "" and is_shown_wide(tab)
  tab.reload()
  expect not is_shown_wide(tab)
}

test "a link doesn't carry the view, and opening one doesn't change it" {
  set_time_limit(120s)
  tab = open_and_play("w p")
  tab.click("Share")
  expect tab.address() == "/#C-P"
  tab.visit("/#Gm-LP")
  expect frames(tab) == "Gm L E♭ P E♭m" and is_shown_wide(tab)
}

test "W doesn't call off a walk home, and isn't a step for Undo" {
  set_time_limit(120s)
  tab = open_and_play("l p h w")
  wait(3s)
  expect chord_name(tab) == "C major" and tab.texts(css(".tally")) == ["4 flips · 3 of 24 chords"]
  expect voices_started() == [0, 4, 7, 11, 8, 7, 0]
  expect voices_stopped() == [0, 7, 8, 11]
  tab.press("backspace")
  expect frames(tab) == "C L Em P E P Em" and is_shown_wide(tab)
}

// The walk, and all that the speaker is told, from a start until its last chord has ended.
fn listen_to(start: Str, meanwhile: fn(BrowserTab)) -> Text {
  (starts, stops) = (voices_started().size, voices_stopped().size)
  tab = light_c_major_at(390, 844)
  play(tab, "p r p r")
  if start.size == 1 { tab.press(start) } else { tab.click(start) }
  var heard = ""
  for pause in [1.5s, 1s, 15s, 4s, 10s] {
    wait(pause)
    meanwhile(tab)
    stopped = voices_stopped()[stops..].map(sung => "{sung}").join(" ")
    heard.add("{frames(tab)} | {voices_with_slides(skipping: starts)} | {stopped}\n")
  }

  tab.close()
  heard
}

test "whatever is playing, switching the view changes neither the walk nor the sound" {
  set_time_limit(5m)
  start = each("p", "m", "Walk me home", "The vigil", "Replay")
  undisturbed = listen_to(start, _ => {})
  expect listen_to(start, tab => tab.press("w")) == undisturbed
  expect listen_to(start, tab => tab.click("Wide shot")) == undisturbed
}
