// The keyboard.
import browser
import page
import widgets/shortcuts { Command }
import ./help
import ./picture/camera
import ./player
import ./rules/chord { Flip }
import ./rules/note { Note }
import ./rules/performance { Performance }
import ./rules/wall { Edge }
import ./sound/speaker { Speaker }

pub type Action =
  | flip(Flip)
  | flip_over(Edge)
  | knock(Note)
  | go_home
  | undo
  | new_walk
  | hush
  | mute
  | wide_shot
  | help

// These are the ones that the help lists.
pub const listed: List<Command<Action>> = [
  Command { id: :flip(:parallel), label: "Parallel flip", keys: "p" },
  Command { id: :flip(:leading_tone), label: "Leading-tone flip", keys: "l" },
  Command { id: :flip(:relative), label: "Relative flip", keys: "r" },
  Command { id: :flip_over(:left), label: "Flip to the left", keys: "left" },
  Command { id: :flip_over(:right), label: "Flip to the right", keys: "right" },
  Command { id: :flip_over(:level), label: "Flip over the level edge", keys: "up" },
  Command { id: :flip_over(:level), label: "Flip over the level edge", keys: "down" },
  Command { id: :go_home, label: "Walk me home", keys: "h" },
  Command { id: :undo, label: "Undo", keys: "backspace" },
  Command { id: :undo, label: "Undo", keys: "mod+z" },
  Command { id: :new_walk, label: "Turn the lights out for a new walk", keys: "n" },
  Command { id: :hush, label: "Stop and hush", keys: "escape" },
  Command { id: :mute, label: "Mute or unmute", keys: "m" },
  Command { id: :wide_shot, label: "Wide shot or close view", keys: "w" },
  Command { id: :help, label: "How the wall works", keys: "?" },
]

// A note's letter knocks on its window, and Shift makes it sharp.
fn knock_on(rung: Note) -> Command<Action> {
  name = note.spell(rung, :sharps)
  shift = if name.contains("♯") { "shift+" } else { "" }
  Command { id: :knock(rung), label: "Knock on {name}", keys: shift + name[..1].lower_ascii() }
}

pub const all = listed + List.filled_by(12, rung => knock_on(rung))

pub fn run(chosen: Action) {
  // Only a cue changes the walk or the voices, and switching the view gives none.
  claim if chosen is :wide_shot {
    Performance.apply never called and Speaker.chime never called
  }

  match chosen {
    :flip(flip) => player.flip(flip)
    :flip_over(edge) => player.flip(wall.flip_over(player.lit?.quality else :major, edge))
    :knock(rung) => player.knock(rung)
    :go_home => player.go_home()
    :undo => player.undo()
    :new_walk => player.new_walk()
    :hush => player.hush()
    :mute => player.toggle_mute()
    :wide_shot => camera.toggle_wide()
    :help => help.open()
  }
}

// A tip or a notice keeps Escape from the page's own handler, so this hears it before they do.
task listen_for_escape {
  window.on_keydown(event => hear_escape(event), capture: true)
  await until false
}

fn hear_escape(event: KeyboardEvent) {
  if event.key != "Escape" or event.repeat or help.is_open { return }
  player.hush()

  // When the pointer's tip goes, a button that kept the focus from a click would show its own.
  if not page.exists("[role=tooltip]") { return }
  clicked = document.query_selector("[data-tip]:focus:not([aria-describedby])")
  if clicked?.as<HTMLElement>() is some(button) { button.blur() }
}
