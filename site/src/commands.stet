// The keyboard.
import widgets/shortcuts { Command }
import ./help
import ./player
import ./rules/chord { Flip }
import ./rules/wall { Edge }

pub type Action = flip(Flip) | flip_over(Edge) | go_home | undo | new_walk | hush | mute | help

pub const all: List<Command<Action>> = [
  Command { id: :flip(:parallel), label: "Parallel flip", keys: "p" },
  Command { id: :flip(:leading_tone), label: "Leading-tone flip", keys: "l" },
  Command { id: :flip(:relative), label: "Relative flip", keys: "r" },
  Command { id: :flip_over(:left), label: "Flip to the left", keys: "left" },
  Command { id: :flip_over(:right), label: "Flip to the right", keys: "right" },
  Command { id: :flip_over(:level), label: "Flip over the level edge", keys: "up" },
  Command { id: :flip_over(:level), label: "Flip over the level edge", keys: "down" },
  Command { id: :go_home, label: "Walk me home", keys: "h" },
  Command { id: :undo, label: "Undo", keys: "backspace" },
  Command { id: :undo, label: "Undo", keys: "mod+z" },
  Command { id: :new_walk, label: "Turn the lights out for a new walk", keys: "n" },
  Command { id: :hush, label: "Stop and hush", keys: "escape" },
  Command { id: :mute, label: "Mute or unmute", keys: "m" },
  Command { id: :help, label: "How the wall works", keys: "?" },
]

pub fn run(chosen: Action) {
  match chosen {
    :flip(flip) => player.flip(flip)
    :flip_over(edge) => player.flip(wall.flip_over(player.lit?.quality else :major, edge))
    :go_home => player.go_home()
    :undo => player.take_back()
    :new_walk => player.lights_out()
    :hush => player.hush()
    :mute => player.toggle_mute()
    :help => help.open()
  }
}
