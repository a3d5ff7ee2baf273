import test_tabs { BrowserTab, css, open_tab, wait }
import ./helpers {
  SilentSpeaker, chord_name, download_midi, frame_at, frames, give_length, give_tempo,
  open_and_play, play, singers,
}
import ./sound/speaker { Speaker }

with test_tabs, Speaker = SilentSpeaker {}

test "README.md's first piece goes as it says" {
  set_time_limit(120s)
  tab = open_and_play("p l p h")
  wait(3s)
  expect frames(tab) == "C P Cm L A♭ P G♯m L E P Em L C"
  expect tab.texts(css(".tally")) == ["6 flips · 6 of 24 chords"]
  give_length(tab, 0, "4 beats")
  give_length(tab, 1, "passing")
  give_tempo(tab, "120")
  tab.click("Replay")
  file = download_midi(tab)
  expect file.tempo == 120 and file.beats == 9
  expect Set.of(file.notes.map(it => it.from)) == Set.of([0, 4, 5, 6, 7, 8])
  tab.click("Share")
  expect tab.address() == "/#C-PLPLPL-4011111-120"
}

test "each key flips C major over one edge" {
  (key, name, windows, corners) = each(
    ("p", "C minor", "C D♯/E♭ G", "0,0 78,135 156,0"),
    ("l", "E minor", "B E G", "78,-135 156,0 234,-135"),
    ("r", "A minor", "A C E", "-78,-135 0,0 78,-135"),
  )
  tab = open_and_play(key)
  expect chord_name(tab) == name and singers(tab) == windows
  expect tab.attribute(css(".lit .wash"), "points") == corners
}

test "the keys are drawn on the edges that they flip over" {
  tab = open_and_play("")
  places =
    ["P", "L", "R"].map(key => tab.attribute(css(".key-hint", text: key), "transform") else "")
  expect places == ["translate(78 0)", "translate(117 -67)", "translate(39 -67)"]
  tab.click(css(".key-hint", text: "R"))
  expect chord_name(tab) == "A minor"
}

test "the arrows go the way that they point, whichever way up the triangle is" {
  tab = open_and_play("right right")
  expect chord_name(tab) == "G major"
  play(tab, "left left left left")
  expect chord_name(tab) == "F major"
  tab.press("down")
  expect chord_name(tab) == "F minor"
  tab.press("up")
  expect chord_name(tab) == "F major"
}

test "the buttons say where each flip leads, and go there" {
  tab = open_and_play("p")
  expect tab.texts(css(".notes li")) == ["C", "E♭", "G"]
  expect tab.texts(css(".flip"))
    == ["P ↑ C E♭ to E Parallel", "L ← A♭ G to A♭ Leading tone", "R → E♭ C to B♭ Relative"]
  tab.click("Relative flip to E♭ major")
  expect tab.texts(css(".notes li")) == ["E♭", "G", "B♭"]
}

test "on a dark wall, a flip's key lights C major" {
  tab = open_tab("/")
  tab.press("l")
  expect chord_name(tab) == "C major"
}

test "a held key flips once, and the browser's shortcuts don't flip" {
  tab = open_and_play("ctrl+l")
  tab.key_down("p")
  tab.key_repeat("p")
  tab.key_up("p")
  expect chord_name(tab) == "C minor"
}

test "the wall doesn't run out" {
  tab = open_and_play("right ".repeat(26))
  expect singers(tab) == "B D G"
}

test "the help lists the keys, which don't flip until it's closed" {
  tab = open_and_play("?")
  expect tab.has_text(css("dl.shortcuts"), "Walk me home")
  play(tab, "p escape l")
  expect tab.count(css("dialog")) == 0 and chord_name(tab) == "E minor"
}

test "the help gives each command one row, with all of its keys" {
  tab = open_and_play("?")
  (labels, keys) = (tab.texts(css("dl.shortcuts dt")), tab.texts(css("dl.shortcuts dd")))
  expect Set.of(labels).size == labels.size and keys.size == labels.size
  rows = Map.of(List.filled_by(labels.size, row => row), row => (labels[row], keys[row]))
  expect rows.get("Flip over the level edge") == "↑ or ↓"
  expect rows.get("Undo") == "Backspace or Ctrl Z"
}

test "the help explains how to cut a walk into a piece" {
  tab = open_and_play("?")
  expect tab.texts(css(".cutting b")) == ["passing", "Replay", "Tempo", "Loop", "Save MIDI"]
}

test "the help says how the way home is chosen" {
  tab = open_and_play("?")
  expect tab.has_text(css("dialog"), "the fewest chords that your walk has already had")
  expect tab.has_text(css("dialog"), "P comes before L, and L before R")
}

fn expect_tab_to_come_round(tab: BrowserTab) {
  for _ in 0..4 {
    tab.press("tab")
    expect not tab.is_focused(frame_at(2))
    if tab.is_focused("Choir") { return }
  }

  expect tab.is_focused("Choir")
}

test "Tab goes on from a link's notice, and comes round to the first control" {
  tab = open_tab("/#C-PL")
  for _ in 0..40 {
    if not tab.is_focused("Play it") { tab.press("tab") }
  }

  expect tab.is_focused("Play it")
  expect_tab_to_come_round(tab)
}

test "Tab goes on from Share's message too" {
  tab = open_and_play("p l")
  tab.click("Share")
  expect tab.count(css(".toast")) == 1
  tab.focus(frame_at(2))
  expect_tab_to_come_round(tab)
}

// The names of the controls that a key stops at, from `first` until it comes round to that again.
fn stops_of(tab: BrowserTab, key: Str, first: Str) -> List<Text> {
  tab.focus(first)
  var stops = List<Text>()
  for _ in 0..40 {
    tab.press(key)
    if tab.is_focused(first) { return stops }
    if tab.count(css("main :focus")) == 1 { stops.push(tab.name_of(css("main :focus"))) }
  }

  panic("{key} never comes round")
}

test "whatever messages show, Tab stops once at each of their buttons, and wherever it did before" {
  set_time_limit(120s)
  messages = each("link", "damaged", "share", "tempo", "damaged link share tempo")
  (key, is_helping) = (each("tab", "shift+tab"), each(false, true))
  first = if is_helping { "Close" } else { "Choir" }
  tab = open_and_play(if is_helping { "p l ?" } else { "p l" })
  usual = stops_of(tab, key, first)
  if is_helping { tab.click("Close") }
  for message in messages.words() {
    match message {
      "link" => tab.visit("/#C-PL-111-61")
      "damaged" => tab.visit("/#C-PLX")
      "share" => tab.click("Share")
      else => give_tempo(tab, "0")
    }
  }

  expect tab.count(css(".toast")) == messages.words().list().size
  if is_helping { tab.click("Help") }
  stops = stops_of(tab, key, first)
  expect stops.filter(name => name is not "Play it" | "Dismiss") == usual
  expect stops.count(name => name == "Dismiss") == tab.count(css(".toast"))
  expect stops.count(name => name == "Play it") == Int(messages.contains("link"))
}
