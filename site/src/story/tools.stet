// The buttons that act on the walk as a whole.
import icons { Icon }
import ../player
import ./sharing

pub view Tools() {
  <div class="tools">
    <ReplayButton/>
    <button
      class="ghost small"
      disabled={not player.can_undo}
      data-tip="Take back the last change"
      data-tip-keys="Backspace"
      on.click={player.undo()}
    >
      <Icon name={icons.undo_2}/>"Undo"
    </button>
    <button
      class="ghost small"
      disabled={player.current is none}
      data-tip="Turn the lights out"
      data-tip-keys="N"
      on.click={player.new_walk()}
    >
      <Icon name={icons.lightbulb_off}/>"New walk"
    </button>
    <button
      class="ghost small"
      disabled={player.current is none}
      data-tip="Copy a link to this walk"
      on.click={sharing.copy_link()}
    >
      <Icon name={icons.link}/>"Share"
    </button>
  </div>
}

view ReplayButton() {
  <button
    class="ghost small replay"
    disabled={player.whole_walk is none}
    on.click={if player.is_replaying { player.hush() } else { player.start_replay() }}
  >
    if player.is_replaying {
      <Icon name={icons.square}/>"Stop"
    } else {
      <Icon name={icons.play}/>"Replay"
    }
  </button>
}
