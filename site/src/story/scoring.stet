// The controls that make the walk a piece of music.
import icons { Icon }
import widgets/toasts
import ../player
import ../rules/midi
import ../rules/timing { Tempo }

pub view Scoring() {
  tempo = player.current?.tempo else timing.usual_tempo
  is_dark = player.current is none

  <div class="scoring">
    <div class="tempo">
      <label for="tempo">"Tempo"</label>
      <button
        class="ghost small icon"
        aria-label="Slower"
        disabled={is_dark or tempo == timing.slowest}
        on.click={nudge_tempo(-1)}
      >
        <Icon name={icons.minus}/>
      </button>
      <input
        id="tempo"
        type="number"
        inputmode="numeric"
        min={timing.slowest}
        max={timing.fastest}
        disabled={is_dark}
        value="{tempo}"
        on.change={enter_tempo(value)}
      />
      <button
        class="ghost small icon"
        aria-label="Faster"
        disabled={is_dark or tempo == timing.fastest}
        on.click={nudge_tempo(1)}
      >
        <Icon name={icons.plus}/>
      </button>
    </div>
    <label>
      <input
        type="checkbox"
        role="switch"
        checked={player.is_looping}
        on.change={player.toggle_loop()}
      />
      "Loop"
    </label>
    <button
      class="ghost small save"
      disabled={is_dark}
      data-tip="Download what Replay would sing"
      on.click={save_midi()}
    >
      <Icon name={icons.download}/>"Save MIDI"
    </button>
  </div>
}

fn save_midi() {
  walk = player.whole_walk else return
  bytes = midi.encode(walk, player.is_looping)
  Files.download(Files.from_bytes("windows-in-harmony.mid", "audio/midi", bytes))
}

// If it's turned down, the field goes back to the walk's tempo.
fn enter_tempo(typed: Str) {
  if typed.to_int() is some(number) and Tempo.of(number) is some(tempo) {
    return player.set_tempo(tempo)
  }

  toasts.show(
    "The tempo is a whole number from {timing.slowest} to {timing.fastest}.",
    kind: :warning,
  )
}

fn nudge_tempo(by: Int) {
  walk = player.current else return
  if Tempo.of(walk.tempo + by) is some(tempo) { player.set_tempo(tempo) }
}
