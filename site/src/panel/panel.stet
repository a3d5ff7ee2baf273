// The night sky beside the wall, which has the chord that's sung and the ways on from it.
import ../player
import ../rules/chord { Chord, Flip, Quality }
import ../rules/moods
import ../rules/wall
import ./cue_sheet { CueSheet }
import ./homeward { Homeward }

pub view Panel() {
  <div class="panel" tabindex="-1">
    <h1>"Windows " <i>"in"</i> " Harmony"</h1>
    if player.current is some(walk) {
      <NowSinging sung={walk.here().chord()} home={walk.home()}/>
      <div class="flips" role="group" aria-label="Flips">
        for flip in Flip.all { <FlipButton from={walk.here().chord()} flip={flip}/> }
      </div>
      <Homeward walk={walk}/>
    } else {
      <Welcome/>
    }
    <CueSheet/>
  </div>
}

view Welcome() {
  <section class="welcome">
    <p class="lead">
      "Everyone in this building knows one note. A triangle of neighbors knows a chord."
    </p>
    <p>
      "Light a triangle of windows, and flip it over an edge with "
      <kbd>"P"</kbd> ", " <kbd>"L"</kbd> " or " <kbd>"R"</kbd>
      ". Two residents keep singing while the third hands off to a neighbor. "
      "That's how film scores slip from wonder into menace."
    </p>
    <button class="primary" on.click={player.choose(wall.c_major)}>"Light C major"</button>
  </section>
}

view NowSinging(sung: Chord, home: Chord) {
  <section class="now" aria-label="The chord">
    <p class="chord-name {sung.quality.name}">{sung.name()}</p>
    <ul class="notes">
      for note in sung.notes() { <li class="note-{note}">{sung.spell(note)}</li> }
    </ul>
    <p class="mood">{moods.mood(sung, home)}</p>
  </section>
}

// The arrow key that makes the same flip.
fn arrow(quality: Quality, flip: Flip) -> Str {
  if flip == wall.flip_over(quality, :left) { return "←" }
  if flip == wall.flip_over(quality, :right) { return "→" }
  if quality == :major { "↓" } else { "↑" }
}

view FlipButton(from: Chord, flip: Flip) {
  to = from.flipped(flip)
  handoff = from.handoff(flip)

  <button
    class="plain flip"
    aria-label="{flip.title} flip to {to.name()}"
    on.click={player.flip(flip)}
  >
    <span class="keys"><kbd>{flip.letter}</kbd> " " <kbd>{arrow(from.quality, flip)}</kbd></span>
    <strong class={to.quality.name}>{to.symbol()}</strong>
    <span>"{from.spell(handoff.from)} to {to.spell(handoff.to)}"</span>
    <small>{flip.title}</small>
  </button>
}
