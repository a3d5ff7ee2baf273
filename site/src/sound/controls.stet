import icons { Icon }
import ../player
import ./speaker { Ensemble }

// These are buttons because a select would keep the focus, and take the flips' keys for itself.
pub view SoundControls() {
  <div class="segmented" role="group" aria-label="Sound">
    for ensemble in Ensemble.all {
      <button
        aria-pressed={ensemble == player.ensemble}
        on.click={player.change_ensemble(ensemble)}
      >
        {ensemble.label}
      </button>
    }
  </div>
  <button
    class="icon"
    aria-label="Mute"
    aria-pressed={player.is_muted}
    data-tip="Mute"
    data-tip-keys="M"
    on.click={player.toggle_mute()}
  >
    <Icon name={if player.is_muted { icons.volume_x } else { icons.volume_2 }}/>
  </button>
}
