import widgets/dialog
import widgets/shortcuts
import ./commands

pub var is_open = false

pub fn open() { @is_open = true }

pub view Help() {
  <dialog.Dialog class="help" aria-label="How the wall works" on.close={@is_open = false}>
    <header>
      <h2>"How the wall works"</h2>
      <button class="small" on.click={@is_open = false}>"Close"</button>
    </header>
    <div class="explanation">
      <p>
        "Each window is a note. A step to the right rises by a " <b>"fifth"</b>
        ", a step up and to the right by a " <b>"major third"</b>
        ", and a step down and to the right by a " <b>"minor third"</b>
        ". So a triangle that points up is a major chord, and one that points down is minor. "
        "Musicians call this map the Tonnetz."
      </p>
      <p>
        "A flip keeps two windows lit. " <b>"P"</b> " and " <b>"L"</b>
        " move the third note by one semitone, and " <b>"R"</b>
        " moves it by two. For the sound of the movies, try two flips in a row, such as L and "
        "then P."
      </p>
      <p>
        "The wall never ends, but it has only twenty-four chords. A "
        <b class="walked">"gold line"</b> " traces your walk, a "
        <b class="repeated">"pink ring"</b> " marks a chord that has come back, and a "
        <b class="homeward">"green dashed line"</b>
        " is the way home. Of the shortest ways, it has the fewest chords that your walk has "
        "already had. In a tie, P comes before L, and L before R. Every little house is your home "
        "chord."
      </p>
      <p>
        "Click any triangle to walk there. Knock on a window to hear its note, and to see the "
        "others that share its name. The keys " <kbd>"A"</kbd> " to " <kbd>"G"</kbd>
        " knock too, with " <kbd>"Shift"</kbd> " for a sharp."
      </p>
      <p>
        <b>"Wide shot"</b> ", the magnifying glass beside Mute, stands back to show a namesake of "
        "each singer and the whole way home. Press it again for the close view."
      </p>
    </div>
    <KeyList/>
    <Cutting/>
  </dialog.Dialog>
}

view Cutting() {
  <div class="explanation cutting">
    <p>
      "To cut your walk into a piece, choose a frame of the film and give it 1, 2, 4 or 8 beats. "
      "Or make it " <b>"passing"</b> ", unless it's the first or the last, and " <b>"Replay"</b>
      " goes straight over it. With the keys, " <kbd>"Tab"</kbd> " to the lit frame, go along with "
      <kbd>"←"</kbd> " and " <kbd>"→"</kbd> ", and press " <kbd>"Enter"</kbd> "."
    </p>
    <p>
      <b>"Tempo"</b> " is from 40 to 200 beats a minute. " <b>"Loop"</b>
      " sends a replay round until you stop it, and leaves out a last frame that has come home. "
      <b>"Save MIDI"</b> " downloads what Replay would sing, or one round of a loop."
    </p>
  </div>
}

// shortcuts.Sheet would give a command a row for each of its keys.
view KeyList() {
  <dl class="shortcuts">
    for label in Set.of(commands.listed.map(it => it.label)) {
      <div>
        <dt>{label}</dt>
        <dd>
          for i, command in commands.listed.filter(it => it.label == label) key i {
            if i > 0 { " or " }
            <shortcuts.KeyCaps keys={command.keys}/>
          }
        </dd>
      </div>
    }
  </dl>
}
