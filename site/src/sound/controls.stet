import icons { Icon }
import ../player
import ./choir
import ./speaker { Ensemble }

pub fn toggle_mute() {
  choir.set_muted(not choir.is_muted)
  player.sing()
}

fn change_ensemble(chosen: Ensemble) {
  choir.set_ensemble(chosen)
  player.sing()
}

// These are buttons because a select would keep the focus, and take the flips' keys for itself.
pub view SoundControls() {
  <div class="segmented" role="group" aria-label="Sound">
    for ensemble in Ensemble.all {
      <button aria-pressed={ensemble == choir.ensemble} on.click={change_ensemble(ensemble)}>
        {ensemble.label}
      </button>
    }
  </div>
  <button
    class="icon"
    aria-label="Mute"
    aria-pressed={choir.is_muted}
    data-tip="Mute"
    data-tip-keys="M"
    on.click={toggle_mute()}
  >
    <Icon name={if choir.is_muted { icons.volume_x } else { icons.volume_2 }}/>
  </button>
}
