// The walk as a strip of film, with a frame for each chord.
import widgets/list_keys
import ../player
import ../rules/walk { Walk }
import ./frame { Frame }
import ./scoring { Scoring }
import ./tools { Tools }

// A walk can go on all night, so the strip has only its latest frames.
const most_frames = 100

pub view Reel() {
  <section class="reel">
    <header>
      <h2>"Your walk"</h2>
      if player.current is some(walk) {
        <p class="tally">
          "{walk.flips.size.with_noun("flip", "flips")} · {walk.chords_heard()} of 24 chords"
        </p>
      }
      <Tools/>
    </header>
    <Scoring/>
    // These two arrows scroll the film or go from frame to frame, and don't flip.
    <div
      class="film"
      tabindex="0"
      role="group"
      aria-label="The chords so far"
      on.keydown.left={event.stop_propagation()}
      on.keydown.right={event.stop_propagation()}
    >
      if player.current is some(walk) {
        <Frames walk={walk}/>
      } else {
        <p class="leader">"Each chord that you visit will leave a frame here."</p>
      }
    </div>
  </section>
}

view Frames(walk: Walk) {
  first = max(0, walk.triangles.size - most_frames)

  <ol>
    if first > 0 { <li class="earlier">"{first.with_commas()} earlier"</li> }
    for step in first..walk.triangles.size {
      sung = walk.chord_at(step)
      is_return = walk.last_heard(step) is not none
      <li
        class="{sung.quality.name}"
        class.again={is_return}
        on.keydown={move_focus(event, step, first, walk.triangles.size)}
      >
        if step > 0 { <small>"{walk.flips[step - 1].letter} "</small> }
        <Frame
          step={step}
          sung={sung}
          length={walk.lengths[step]}
          can_pass={walk.allows(step, :passing)}
          is_home={sung == walk.home()}
          is_return={is_return}
          is_lit={step == walk.flips.size}
        />
      </li>
    }
  </ol>
}

// The strip has the frames from `first` up to `end`, and the focus is on the one at `step`.
fn move_focus(event: KeyEvent, step: Int, first: Int, end: Int) {
  if event.alt or event.meta { return }
  move = list_keys.move_for(event.key, :row) else return
  event.prevent_default()
  next = list_keys.item_after(move, step - first, end - first, :stop, _ => true) else return
  Window.focus("frame-{first + next}")
}
