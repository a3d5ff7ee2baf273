import test_tabs { css, open_tab, role, wait }
import ./helpers { SilentSpeaker }
import ./sound/speaker { Speaker }

with test_tabs, Speaker = SilentSpeaker {}

fn voices_sounding() -> Int { Speaker.start.calls.size - Speaker.stop.calls.size }

test "one Escape puts a tip away and stops the scene" {
  tab = open_tab("/")
  tab.click("End credits")
  wait(1.3s)
  if each(true, false) {
    tab.hover("The chase")
  } else {
    while not tab.is_focused("Undo") { tab.press("tab") }
  }

  wait(500ms)
  expect tab.count(role(:tooltip)) == 1 and voices_sounding() == 3
  tab.press("escape")
  expect voices_sounding() == 0
  wait(3s)
  expect tab.count(role(:tooltip)) == 0 and voices_sounding() == 0
  expect tab.texts(css(".tally")) == ["1 flip · 2 of 24 chords"]
}

test "one Escape stops a replay while a link's notice has the focus" {
  tab = open_tab("/#C-LPLPRL")
  tab.click("Replay")
  tab.press("f8")
  expect tab.is_focused("Play it") and voices_sounding() == 3
  tab.press("escape")
  expect voices_sounding() == 0 and tab.is_visible("Replay")
}
