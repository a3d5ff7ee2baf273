// The walk as a strip of film, with a frame for each chord.
import widgets/list_keys
import ../player
import ../rules/span { Span }
import ../rules/walk { Walk }
import ./frame { Frame }
import ./scoring { Scoring }
import ./strip_scroll
import ./strip_use
import ./tools { Tools }

pub view Reel() {
  <section class="reel">
    <header>
      <h2>"Your walk"</h2>
      if player.current is some(walk) {
        <p class="tally">
          "{walk.flips.size.with_noun("flip", "flips")} · {walk.chords_heard()} of 24 chords"
        </p>
      }
      <Tools/>
    </header>
    <Scoring/>
    // These two arrows scroll the film or go from frame to frame, and don't flip.
    <div
      id="film"
      class="film"
      class.following={player.is_replaying and not strip_scroll.is_held}
      tabindex="0"
      role="group"
      aria-label="The chords so far"
      on.keydown={
        strip_use.hear_use()
        if event.key is "ArrowLeft" | "ArrowRight" { event.stop_propagation() }
      }
      on.pointerdown={strip_use.hear_press(true)}
      on.pointermove={strip_use.hear_move(event)}
      on.pointerup={strip_use.hear_press(false)}
      on.pointerleave={strip_use.hear_leave()}
      on.touchstart={strip_use.hear_touch(true)}
      on.touchend={strip_use.hear_touch(false)}
      on.touchcancel={strip_use.hear_touch(false)}
      on.wheel={strip_use.hear_wheel()}
    >
      if player.whole_walk is some(walk)
          and player.step is some(lit_step)
          and strip_scroll.shown is some(shown) {
        <Frames walk={walk} lit_step={lit_step} shown={shown}/>
      } else {
        <p class="leader">"Each chord that you visit will leave a frame here."</p>
      }
    </div>
  </section>
}

view Frames(walk: Walk, lit_step: Int, shown: Span) {
  (first, end) = (shown.first, shown.end)

  <ol class.replaying={player.is_replaying}>
    if first > 0 { <li class="earlier">"{first.with_commas()} earlier"</li> }
    for step in first..end {
      sung = walk.chord_at(step)
      is_return = walk.last_heard(step) is not none
      <li
        class="{sung.quality.name}"
        class.again={is_return}
        class.to-come={step > lit_step}
        on.keydown={move_focus(event, step, first, end)}
      >
        if step > 0 { <small>"{walk.flips[step - 1].letter} "</small> }
        <Frame
          step={step}
          sung={sung}
          length={walk.lengths[step]}
          can_pass={walk.allows(step, :passing)}
          is_home={sung == walk.home()}
          is_return={is_return}
          is_lit={step == lit_step}
        />
      </li>
    }
    if end < walk.triangles.size {
      <li class="later">"{(walk.triangles.size - end).with_commas()} later"</li>
    }
  </ol>
}

// The strip has the frames from `first` up to `end`, and the focus is on the one at `step`.
fn move_focus(event: KeyEvent, step: Int, first: Int, end: Int) {
  if event.alt or event.meta { return }
  move = list_keys.move_for(event.key, :row) else return
  event.prevent_default()
  next = list_keys.item_after(move, step - first, end - first, :stop, _ => true) else return
  Window.focus("frame-{first + next}")
}
