// The walk as a strip of film, with a frame for each chord.
import page
import widgets/list_keys
import ../player
import ../rules/walk { Walk }
import ./frame { Frame }
import ./scoring { Scoring }
import ./tools { Tools }

// A walk can go on all night, so the strip has only this many frames up to the lit one, and in a
// replay this many after it.
const most_frames = 100

// The film follows a replay, except while this runs, so that it doesn't move under someone's hand.
action browse() {
  restart if running

  if not player.is_replaying { return }
  await sleep(3s)
  while page.exists("[role=menu]") { await sleep(1s) }
}

// When a replay is over, the film goes back to its newest frame.
task wind_on {
  restart on player.is_replaying

  if player.is_replaying or page.exists("[role=menu]") { return }
  browse.stop()
  Window.scroll("film", 0, 0)
}

pub view Reel() {
  <section class="reel">
    <header>
      <h2>"Your walk"</h2>
      if player.current is some(walk) {
        <p class="tally">
          "{walk.flips.size.with_noun("flip", "flips")} · {walk.chords_heard()} of 24 chords"
        </p>
      }
      <Tools/>
    </header>
    <Scoring/>
    // These two arrows scroll the film or go from frame to frame, and don't flip.
    <div
      id="film"
      class="film"
      class.following={player.is_replaying and not browse.running}
      tabindex="0"
      role="group"
      aria-label="The chords so far"
      on.keydown={
        browse()
        if event.key is "ArrowLeft" | "ArrowRight" { event.stop_propagation() }
      }
      on.pointerdown={browse()}
      on.pointermove={browse()}
      on.wheel={browse()}
    >
      if player.whole_walk is some(walk) and player.step is some(lit_step) {
        <Frames walk={walk} lit_step={lit_step}/>
      } else {
        <p class="leader">"Each chord that you visit will leave a frame here."</p>
      }
    </div>
  </section>
}

view Frames(walk: Walk, lit_step: Int) {
  first = max(0, lit_step + 1 - most_frames)
  end = min(walk.triangles.size, lit_step + 1 + most_frames)

  <ol class.replaying={player.is_replaying}>
    if first > 0 { <li class="earlier">"{first.with_commas()} earlier"</li> }
    for step in first..end {
      sung = walk.chord_at(step)
      is_return = walk.last_heard(step) is not none
      <li
        class="{sung.quality.name}"
        class.again={is_return}
        class.to-come={step > lit_step}
        on.keydown={move_focus(event, step, first, end)}
      >
        if step > 0 { <small>"{walk.flips[step - 1].letter} "</small> }
        <Frame
          step={step}
          sung={sung}
          length={walk.lengths[step]}
          can_pass={walk.allows(step, :passing)}
          is_home={sung == walk.home()}
          is_return={is_return}
          is_lit={step == lit_step}
        />
      </li>
    }
    if end < walk.triangles.size {
      <li class="later">"{(walk.triangles.size - end).with_commas()} later"</li>
    }
  </ol>
}

// The strip has the frames from `first` up to `end`, and the focus is on the one at `step`.
fn move_focus(event: KeyEvent, step: Int, first: Int, end: Int) {
  if event.alt or event.meta { return }
  move = list_keys.move_for(event.key, :row) else return
  event.prevent_default()
  next = list_keys.item_after(move, step - first, end - first, :stop, _ => true) else return
  Window.focus("frame-{first + next}")
}
