// The walk as a strip of film, with a frame for each chord.
import icons { Icon }
import ../player
import ../rules/walk { Walk }
import ./tools { Tools }

// A walk can go on all night, so the strip has only its latest frames.
const most_frames = 100

pub view Reel() {
  <section class="reel">
    <header>
      <h2>"Your walk"</h2>
      if player.current is some(walk) {
        <p class="tally">
          "{walk.flips.size.with_noun("flip", "flips")} · {walk.chords_heard()} of 24 chords"
        </p>
      }
      <Tools/>
    </header>
    // While the film has the focus, these two arrows scroll it and don't flip.
    <div
      class="film"
      tabindex="0"
      role="group"
      aria-label="The chords so far"
      on.keydown.left={event.stop_propagation()}
      on.keydown.right={event.stop_propagation()}
    >
      if player.current is some(walk) {
        <Frames walk={walk}/>
      } else {
        <p class="leader">"Each chord that you visit will leave a frame here."</p>
      }
    </div>
  </section>
}

view Frames(walk: Walk) {
  first = max(0, walk.triangles.size - most_frames)

  <ol>
    if first > 0 { <li class="earlier">"{first.with_commas()} earlier"</li> }
    for step in first..walk.triangles.size {
      sung = walk.chord_at(step)
      is_return = walk.last_heard(step) is not none
      <li class="{sung.quality.name}" class.again={is_return}>
        if step > 0 { <small>"{walk.flips[step - 1].letter} "</small> }
        <span class="still">
          if sung == walk.home() { <Icon name={icons.house}/> }
          {sung.symbol()}
          if is_return {
            <span class="return-mark" role="img" aria-label="heard before">
              <Icon name={icons.repeat}/>
            </span>
          }
        </span>
      </li>
    }
  </ol>
}
