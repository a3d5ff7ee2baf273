// These tests use the real synthesizer and real layout.
import test_tabs { BrowserTab, becomes_true, css, open_blank_tab, open_tab, wait }
import ./helpers { chord_name, frame_at, open_and_play, play, tile }

with test_tabs

test "after a long walk, the singers and the newest frame are in view on any screen" {
  set_time_limit(120s)
  (width, height) = each((1280, 800), (390, 700), (834, 1194))
  tab = open_blank_tab()
  tab.resize(width, height)
  tab.set_reduced_motion(true)
  tab.visit("/#C-{"PR".repeat(20)}")
  play(tab, "p r p")
  stage = tab.bounding_box(css(".stage"))
  subtitle = tab.bounding_box(css(".subtitle"))
  for singer in tab.bounding_boxes(css(".window.singing")) {
    expect 0.0 < singer.x and singer.x + singer.width < stage.width
    expect 0.0 < singer.y and singer.y + singer.height < subtitle.y
  }

  newest = tab.bounding_box(css(".film li:last-child"))
  expect 0.0 < newest.x and newest.x + newest.width < F64(width)
  expect not tab.overflows_horizontally(css("html"))
}

test "on a laptop, a namesake of the first chord can be seen whole" {
  set_time_limit(120s)
  tab = open_and_play("")
  stage = tab.bounding_box(css(".stage"))
  subtitle = tab.bounding_box(css(".subtitle"))
  expect tab.bounding_boxes(css(".window.glowing")).any(it => {
    0.0 < it.x and it.x + it.width < stage.width and 0.0 < it.y and it.y + it.height < subtitle.y
  })
}

test "the longest way home fits a narrow phone, and the whole panel fits a small laptop" {
  set_time_limit(120s)
  tab = open_tab("/#Abm-PLRLR")
  tab.resize(360, 700)
  expect tab.texts(css(".way span")) == ["B♭m", "F♯", "E♭m", "B", "G♯m"]
  expect not tab.overflows_horizontally(css(".way"))
  tab.resize(1366, 650)
  expect not tab.bounding_box("End credits").overlaps(tab.bounding_box(css(".reel")))
}

test "the panel is below the wall in a narrow or an upright window, and beside it in a wider one" {
  set_time_limit(120s)
  tab = open_tab("/#C-PL")
  for (width, height) in [(639, 500), (799, 900)] {
    tab.resize(width, height)
    (stage, panel) = (tab.bounding_box(css(".stage")), tab.bounding_box(css(".panel")))
    expect panel.x == stage.x and panel.y == stage.y + stage.height
  }

  for (width, height) in [(640, 500), (800, 900)] {
    tab.resize(width, height)
    (stage, panel) = (tab.bounding_box(css(".stage")), tab.bounding_box(css(".panel")))
    expect panel.x == stage.x + stage.width and panel.y == stage.y
  }
}

test "on a phone, a link's notice leaves the controls on the wall free" {
  set_time_limit(120s)
  tab = open_blank_tab()
  (width, height) = each((390, 844), (844, 390))
  tab.resize(width, height)
  tab.set_reduced_motion(true)
  tab.visit("/#C-LPLPRL")
  notice = tab.bounding_box(css(".toast"))
  for label in ["Choir", "Strings", "Organ", "Mute", "Wide shot", "Help"] {
    expect not tab.bounding_box(label).overlaps(notice)
    tab.tap(label)
  }

  expect not tab.bounding_box("Close").overlaps(tab.bounding_box(css(".toast")))
  tab.tap("Close")
  tab.tap("Play it")
  expect tab.is_visible("Stop")
}

test "a finger lights a triangle through its invitation, and flips it onto a neighbor" {
  set_time_limit(120s)
  tab = open_tab("/")
  tab.tap(tile("0,0,major"))
  tab.tap(tile("0,1,minor"))
  expect chord_name(tab) == "E minor"
}

test "the keys still work when the button that had the focus has been disabled" {
  set_time_limit(120s)
  tab = open_and_play("p")
  tab.click("Walk me home")
  wait(2s)
  play(tab, "r")
  expect chord_name(tab) == "A minor"
}

test "the arrows scroll the film when it has the focus, and leave the walk alone" {
  set_time_limit(120s)
  tab = open_tab("/#C-{"PR".repeat(20)}")
  oldest = css(".film li:first-child")
  before = tab.bounding_box(oldest).x
  tab.press_in(css(".film"), "left")
  expect chord_name(tab) == "C major"
  expect becomes_true(60s, () => tab.bounding_box(oldest).x > before)
  tab.press("p")
  expect chord_name(tab) == "C minor"
}

test "a shared walk survives a reload in the middle of a chord" {
  set_time_limit(120s)
  tab = open_and_play("p")
  tab.click("Share")
  tab.reload()
  expect chord_name(tab) == "C minor"
}

test "clicking and typing at random breaks nothing" {
  set_time_limit(120s)
  open_and_play("p l").run_random_steps(40)
}

fn is_lit_frame_in_view(tab: BrowserTab) -> Bool {
  (film, lit) = (tab.bounding_box(css(".film")), tab.bounding_box(css(".film [aria-current=true]")))
  film.x <= lit.x and lit.x + lit.width <= film.x + film.width
}

test "the film follows a replay without scrolling the page, but not while it's being used" {
  set_time_limit(120s)
  tab = open_blank_tab()
  tab.resize(390, 844)
  tab.visit("/#C-{"PR".repeat(12)}")
  tab.press("m")
  tab.tap("Play it")
  top = tab.bounding_box(css(".reel")).y
  wait(0.5s)
  for _ in 0..8 {
    expect is_lit_frame_in_view(tab) and tab.bounding_box(css(".reel")).y == top
    wait(1s)
  }

  tab.tap(frame_at(8))
  left = tab.bounding_box(frame_at(8)).x
  wait(6s)
  expect tab.bounding_box(frame_at(8)).x == left
  tab.tap("2 beats")
  wait(4s)
  expect is_lit_frame_in_view(tab)
  tab.tap("Stop")
  expect is_lit_frame_in_view(tab)
}
