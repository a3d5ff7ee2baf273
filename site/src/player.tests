// Sessions in which every rule is checked after every step. The checks read only the screen
// and the speaker, and share no code with the rules.
import random
import test_tabs { BrowserTab, css, open_tab, wait }
import ./helpers { frames, open_and_play, tile, voices_sounding, window_at }
import ./rules/note { Note }
import ./sound/speaker { Ensemble, Speaker }

with test_tabs, Speaker = StrictSpeaker {}

// The real synthesizer would lose track of a voice that was started twice, and it would never end.
type StrictSpeaker { held: Set<Int> = Set() }

StrictSpeaker is Speaker {
  fn start(edit self, sung: Note, _slide: Int, _ensemble: Ensemble) {
    if @held.has(sung) { panic("a voice was started twice") }
    @held.add(sung)
  }

  fn stop(edit self, sung: Note) {
    if not @held.has(sung) { panic("a silent voice was stopped") }
    @held.swap_remove(sung)
  }

  fn chime(self, _rung: Note) {}
}

fn all_notes() -> List<Int> { List.filled_by(12, sung => sung) }

// The note that a name such as "E♭m" or "C♯/D♭" begins with.
fn note_named(name: Str) -> Int {
  natural = "C D EF G A B".find(name[0]) else panic("that isn't a note")
  sign = name[1..]
  natural + Int(sign.starts_with("♯")) - Int(sign.starts_with("♭"))
}

// Here a chord is just its three notes, from the lowest.
fn triad(root: Int, third: Int) -> List<Int> { [0, third, 7].map(up => (root + up) % 12).sorted() }

fn triads_in(tab: BrowserTab, selector: Str) -> List<List<Int>> {
  tab.texts(css(selector)).map(name => triad(note_named(name), 4 - Int(name.ends_with("m"))))
}

// The frames as far as the lit one. A replay has more to come.
const so_far = "li:not(.to-come) .still"

fn is_one_flip(from: [Int], to: [Int]) -> Bool {
  [gone] = from.filter(sung => not to.has(sung)) else return false
  [come] = to.filter(sung => not from.has(sung)) else return false
  (come - gone).floor_mod(12) is 1 | 2 | 10 | 11
}

fn fewest_flips(from: List<Int>, to: List<Int>) -> Int {
  triads = all_notes().flat_map(root => [triad(root, 3), triad(root, 4)])
  var reached: List<List<Int>> = [from], flips = 0
  while not reached.has(to) {
    reached = triads.filter(next => reached.any(known => is_one_flip(known, next)))
    flips += 1
  }

  flips
}

// P keeps two notes that are a fifth apart, L a minor third and R a major third.
fn order_of_flip(from: [Int], to: [Int]) -> Int {
  kept = from.filter(sung => to.has(sung))
  match kept[1] - kept[0] {
    5 | 7 => 0
    3 | 9 => 1
    else => 2
  }
}

// Of the ways that get home in this many flips, the first that has the fewest chords of the walk.
fn freshest_way(walked: [List<Int>], flips: Int) -> List<List<Int>> {
  triads = all_notes().flat_map(root => [triad(root, 3), triad(root, 4)])
  var ways: List<List<List<Int>>> = [[walked[walked.size - 1]]]
  for step in 0..flips {
    ways = ways.flat_map(way => {
      triads
        .filter(next => not way.has(next) and is_one_flip(way[step], next))
        .sorted_by(next => order_of_flip(way[step], next))
        .map(next => way + [next])
    })
  }

  arriving = ways.filter(way => way[flips] == walked[0])
  arriving.min_by(way => way.count(sung => walked.has(sung))) else panic("no way gets home")
}

fn shows_muted(tab: BrowserTab) -> Bool { tab.attribute("Mute", "aria-pressed") == "true" }

fn expect_every_rule(tab: BrowserTab) {
  singers = tab.texts(css(".window.singing")).map(name => note_named(name)).sorted()
  is_quiet = shows_muted(tab) or tab.count(css(".hushed")) == 1
  expect voices_sounding() == if is_quiet { [] } else { singers }

  shining = tab.texts(css(".window.singing, .window.glowing"))
  expect not tab.texts(css(".window.dark")).any(name => shining.has(name))

  walked = triads_in(tab, so_far)
  expect singers == (walked.last() else [])
  home = walked.first() else return
  way = triads_in(tab, ".way span")
  journey = walked + way
  for i in 1..journey.size { expect is_one_flip(journey[i - 1], journey[i]) }
  expect journey.last() == home and way.size == fewest_flips(singers, home)
  expect [singers] + way == freshest_way(walked, way.size)
  expect triads_in(tab, ".waypoint") == [singers] + way

  heard = Set.of(walked).size
  flips = (walked.size - 1).with_noun("flip", "flips")
  expect tab.texts(css(".tally")) == ["{flips} · {heard} of 24 chords"]
  expect tab.count(css(".film .again:not(.to-come)")) == walked.size - heard
}

type Step =
  | flip(Flip)
  | choose(columns: Int, floors: Int, quality: Text)
  | press(Text)
  | click(Text)
  | knock
  | leave_tab
  | follow_link
  | pause(Duration)

// These set the page playing by itself.
const starts: List<Step> = [
  :press("h"), :choose(2, -1, "minor"), :click("The chase"), :click("Replay"),
]

// These leave whatever is playing to carry on.
const asides: List<Step> = [:press("m"), :click("Organ"), :knock, :pause(700ms)]

const interruptions: List<Step> = [
  :flip(:parallel),
  :flip(:leading_tone),
  :flip(:relative),
  :press("backspace"),
  :press("n"),
  :press("escape"),
  :click("Make this home"),
  :leave_tab,
  :follow_link,
]

const all_steps = starts + asides + interruptions

// The address of a window that's this far from the middle of the view.
fn address_near_middle(tab: BrowserTab, columns: Int, floors: Int) -> Text {
  middle = tab.attribute(css(".window:nth-child(50 of .window)"), "data-at") else ""
  [column, floor] = middle.split(',').list().filter_map(it => it.to_int()) else panic("no address")
  "{column + columns},{floor + floors}"
}

fn take_step(tab: BrowserTab, chosen: Step) {
  match chosen {
    :flip(which) => tab.press(which.letter.lower_ascii())
    :choose(columns, floors, quality) => {
      tab.click(tile("{address_near_middle(tab, columns, floors)},{quality}"))
    }
    :press(key) => tab.press(key)
    :click(label) => if tab.count(css("button:enabled", showing: label)) == 1 { tab.click(label) }
    :knock => tab.click(window_at(address_near_middle(tab, 1, 1)))
    :leave_tab => {
      tab.hide()
      tab.show()
    }
    :follow_link => tab.visit("/#Abm-RLRLP")
    :pause(time) => wait(time)
  }

  if chosen is :flip(_) | :choose(..) { expect shows_muted(tab) or voices_sounding().size == 3 }
  expect_every_rule(tab)
}

fn walk_home_as_offered(tab: BrowserTab, meanwhile: [Step]) {
  // A replay that's at home carries on, so the walk home begins from its end.
  if tab.is_visible("Stop") and tab.is_visible("You're home") {
    heard = triads_in(tab, so_far)
    take_step(tab, :press("h"))
    expect triads_in(tab, so_far) == heard
    tab.click("Stop")
  }

  promised = triads_in(tab, so_far) + triads_in(tab, ".way span")
  take_step(tab, :press("h"))
  for aside in meanwhile { take_step(tab, aside) }
  take_step(tab, :pause(6s))
  expect triads_in(tab, so_far) == promised
}

test "the rules hold whatever is playing, and whatever someone does in the middle of it" {
  set_time_limit(120s)
  (start, next) = (starts[each(0..starts.size)], all_steps[each(0..all_steps.size)])
  tab = open_and_play("p r p r")
  take_step(tab, start)
  wait(1.25s)
  take_step(tab, next)
  take_step(tab, :pause(1s))
  walk_home_as_offered(tab, [])
  wait(20s)
  expect voices_sounding().is_empty()
}

test "the rules hold whatever someone does in the middle of a loop with passing frames" {
  set_time_limit(120s)
  next = all_steps[each(0..all_steps.size)]
  tab = open_tab("/#C-PRPRL-102001-90")
  tab.click("Loop")
  take_step(tab, :click("Replay"))
  take_step(tab, :pause(3.5s))
  take_step(tab, next)
  tab.click("Loop")
  take_step(tab, :pause(1s))
  walk_home_as_offered(tab, [])
  wait(20s)
  expect voices_sounding().is_empty()
}

test "the rules hold all through a long session of random steps" {
  set_time_limit(5m)
  var dice = random.new(each(0..4))
  tab = open_and_play("")
  for _ in 0..6 {
    for _ in 0..10 { take_step(tab, all_steps[dice.below(all_steps.size)]) }
    walk_home_as_offered(tab, [asides[dice.below(asides.size)]])
  }
}

test "after any step, the address has no other walk, and a reload brings back all of this one" {
  set_time_limit(120s)
  chosen = all_steps[each(0..all_steps.size)]

  // It's muted, because a page that's unloading can't reach a test's speaker.
  tab = open_and_play("m p r p r")
  tab.click("Share")
  shared = frames(tab)
  take_step(tab, chosen)
  if not shows_muted(tab) { tab.press("m") }
  whole = if tab.is_visible("Stop") { shared } else { frames(tab) }
  link = if whole == shared {
    "#C-PRPR"
  } else if chosen is :follow_link {
    "#Abm-RLRLP"
  } else {
    ""
  }

  expect tab.address() == "/{link}"

  tab.reload()
  expect frames(tab) == whole
  expect_every_rule(tab)
}
