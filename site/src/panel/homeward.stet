// The offer of a way home.
import icons { Icon }
import ../player
import ../rules/walk { Walk }

pub view Homeward(walk: Walk) {
  way = walk.walk_home()
  is_home = way.flips.is_empty()

  <section class="homeward">
    <header>
      <h2>"The way home"</h2>
      <p class="distance">
        if is_home {
          "You're home"
        } else {
          "{way.flips.size.with_noun("flip", "flips")} to {walk.home().name()}"
        }
      </p>
    </header>
    if is_home {
      <p class="promise">
        "Wander as far as you like. {walk.home().name()} is never more than five flips away."
      </p>
    } else {
      <ol class="way">
        for step, flip in way.flips key step {
          <li><small>"{flip.letter} "</small><span>{way.chord_at(step + 1).symbol()}</span></li>
        }
      </ol>
    }
    <div class="buttons">
      <button
        class="go"
        disabled={is_home}
        data-tip="Play the shortest way home"
        data-tip-keys="H"
        on.click={player.go_home()}
      >
        <Icon name={icons.house}/>"Walk me home"
      </button>
      <button
        class="ghost"
        disabled={is_home}
        data-tip="Begin a new walk from this chord"
        on.click={player.make_home()}
      >
        "Make this home"
      </button>
    </div>
  </section>
}
