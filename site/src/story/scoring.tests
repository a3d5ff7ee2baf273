import test_tabs { BrowserTab, css, open_tab, wait }
import ../helpers {
  SilentSpeaker, chord_name, frames, give_length, give_tempo, lengths, open_and_play, play,
}
import ../sound/speaker { Speaker }

with test_tabs, Speaker = SilentSpeaker {}

// C for 4 beats and then E for 2, at 120.
fn cut_from_c_to_e() -> BrowserTab { open_tab("/#C-LP-402-120") }

test "each change of tempo is one step for Undo, and starts no sound" {
  tab = open_tab("/#C-LP")
  give_tempo(tab, "120")
  for label in ["Faster", "Faster", "Slower"] { tab.click(label) }
  expect Speaker.start.calls.is_empty()
  for tempo in ["121", "122", "121", "120", "60"] {
    expect tab.value("Tempo") == tempo and frames(tab) == "C L Em P E"
    tab.click("Undo")
  }

  expect tab.is_disabled("Tempo") and tab.is_disabled("Faster") and tab.is_disabled("Slower")
}

test "the tempo can only be a whole number from 40 to 200" {
  tab = cut_from_c_to_e()
  give_tempo(tab, each("39", "201", "60.5", "", "-60"))
  tab.click("Share")
  expect tab.address() == "/#C-LP-402-120" and tab.value("Tempo") == "120"
  give_tempo(tab, "40")
  expect tab.is_disabled("Slower") and tab.is_enabled("Faster")
  give_tempo(tab, "200")
  expect tab.is_enabled("Slower") and tab.is_disabled("Faster")
}

test "the tempo's field leaves the letters to the wall, but keeps Backspace and the arrows" {
  tab = cut_from_c_to_e()
  tab.focus("Tempo")
  play(tab, "left backspace ctrl+a r")
  expect tab.is_focused("Tempo") and frames(tab) == "C L Em P E R C♯m"
}

test "the lengths and the tempo come back from a link, a reload and Undo" {
  set_time_limit(120s)

  // It's muted, because a page that's unloading can't reach a test's speaker.
  tab = open_and_play("m l p")
  give_length(tab, 0, "4 beats")
  give_length(tab, 1, "passing")
  give_length(tab, 2, "2 beats")
  give_tempo(tab, "120")
  tab.reload()
  expect_cut_from_c_to_e(tab)
  for label in ["Mute", "New walk", "Undo"] { tab.click(label) }
  expect_cut_from_c_to_e(tab)
  tab.click("Share")
  expect tab.address() == "/#C-LP-402-120"
  expect_cut_from_c_to_e(open_tab(tab.address()))
}

fn expect_cut_from_c_to_e(tab: BrowserTab) {
  expect lengths(tab) == "4 beats, passing, 2 beats" and tab.value("Tempo") == "120"
}

test "New walk and Make this home begin at 60, with one beat" {
  tab = cut_from_c_to_e()
  for label in each("New walk,Light C major", "Make this home").split(',') { tab.click(label) }
  expect lengths(tab) == "1 beat" and tab.value("Tempo") == "60"
}

test "in a replay, a new length or tempo counts from the next frame on" {
  set_time_limit(120s)
  tab = open_tab("/#C-LPR-4111-60")
  tab.click("Replay")
  wait(1s)
  give_length(tab, 0, "1 beat")
  give_tempo(tab, "120")
  wait(2.99s)
  expect chord_name(tab) == "C major"
  wait(20ms)
  expect chord_name(tab) == "E minor"
  wait(500ms)
  expect chord_name(tab) == "E major"
}

test "a branch keeps the tempo and the lengths, even of a frame that was made passing as it was sung" {
  set_time_limit(120s)
  tab = open_tab("/#C-LPR-2418-120")
  tab.click("Replay")
  wait(1.5s)
  give_length(tab, 1, "passing")
  expect chord_name(tab) == "E minor" and tab.is_visible("Stop")
  play(tab, "r")
  expect lengths(tab) == "2 beats, passing, 1 beat" and tab.value("Tempo") == "120"
  play(tab, "backspace")
  expect lengths(tab) == "2 beats, 1 beat"
  play(tab, "backspace")
  expect lengths(tab) == "2 beats, passing, 1 beat, 8 beats"
}
