import test_tabs { css, open_tab, role, wait }
import ./helpers { SilentSpeaker, replay_link, voices_sounding, voices_started }
import ./sound/speaker { Speaker }

with test_tabs, Speaker = SilentSpeaker {}

test "one Escape puts a tip away and stops the scene" {
  tab = open_tab("/")
  tab.click("End credits")
  wait(1.3s)
  if each(true, false) {
    tab.hover("The chase")
  } else {
    while not tab.is_focused("Undo") { tab.press("tab") }
  }

  wait(500ms)
  expect tab.count(role(:tooltip)) == 1 and voices_sounding().size == 3
  tab.press("escape")
  expect voices_sounding().is_empty()
  wait(3s)
  expect tab.count(role(:tooltip)) == 0 and voices_sounding().is_empty()
  expect tab.texts(css(".tally")) == ["1 flip · 2 of 24 chords"]
}

test "one Escape stops a replay while a link's notice has the focus" {
  tab = replay_link("C-LPLPRL")
  tab.press("f8")
  expect tab.is_focused("Play it") and voices_sounding().size == 3
  tab.press("escape")
  expect voices_sounding().is_empty() and tab.is_visible("Replay")
}

// Tab comes round to where it began in fewer presses than this.
const most_stops = 32

test "one Escape brings silence and leaves no tip, wherever the focus and the pointer are" {
  set_time_limit(120s)
  (stops, is_pointing) = (each(0..most_stops), each(false, true))
  tab = open_tab("/#C-PRPR")
  expect tab.count(css("button:not([tabindex='-1']), input, [tabindex='0']")) < most_stops
  tab.click(["End credits", "Replay", "Walk me home"][stops % 3])
  for _ in 0..stops { tab.press("tab") }
  if is_pointing and tab.count(css("main :focus")) == 1 {
    // The simulated browser can't point at the whole film, since that has buttons in it.
    tab.hover(css("main :focus:not(.film), .film:focus li:last-child small"))
    tab.press("tab")
  }

  wait(500ms)
  had_tip = tab.is_visible(role(:tooltip))
  expect voices_sounding().size == 3
  tab.press("escape")
  (tally, started) = (tab.texts(css(".tally")), voices_started())
  expect voices_sounding().is_empty()
  wait(3s)
  expect tab.texts(css(".tally")) == tally and voices_started() == started
  if had_tip { expect not tab.is_visible(role(:tooltip)) }
}

test "while the help is open, Escape only closes it, even if it's held down" {
  tab = open_tab("/")
  tab.click("End credits")
  tab.press("?")
  tab.key_down("escape")
  tab.key_repeat("escape")
  tab.key_up("escape")
  wait(3s)
  expect tab.count(css("dialog")) == 0 and voices_sounding().size == 3
  expect tab.texts(css(".tally")) == ["2 flips · 3 of 24 chords"]
}
