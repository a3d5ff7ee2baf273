// A button for each scene, which plays it from the chord that's lit.
import icons { Icon }
import ../player
import ../rules/scenes { Scene }

pub view CueSheet() {
  <section class="cue-sheet">
    <h2>"Or score a scene"</h2>
    for scene in Scene.all {
      is_playing = player.scene == scene
      motif = scene.motif().map(flip => flip.letter)
      <button
        class="plain"
        aria-label={scene.title}
        aria-pressed={is_playing}
        data-tip={scene.theory}
        on.click={player.toggle_scene(scene)}
      >
        <Icon name={if is_playing { icons.square } else { icons.play }}/>
        <span>{scene.title} <small>"{motif.join(" ")} × {scene.length / motif.size}"</small></span>
      </button>
    }
  </section>
}
