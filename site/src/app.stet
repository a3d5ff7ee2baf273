// Windows in Harmony: an apartment wall whose triangles of windows are chords.
import browser
import icons { Icon }
import widgets/shortcuts
import widgets/toasts
import widgets/tooltips
import ./commands
import ./help { Help }
import ./panel/panel { Panel }
import ./picture/camera
import ./picture/facade { Facade }
import ./player
import ./rules/performance { Performance }
import ./sound/choir
import ./sound/controls { SoundControls }
import ./sound/speaker { Speaker }
import ./sound/synth { Synth }
import ./story/reel { Reel }
import ./story/subtitles { Subtitles }

with Speaker = Synth {}

// No cue is given without telling the choir, and no voice starts or stops without a cue.
claim never uses Speaker except [choir.change_voices, Speaker.chime]
claim never uses choir.change_voices except [player.perform]
claim never uses Performance.apply except [player.perform]

var listener = shortcuts.Listener()

// A held key counts once, or it would rattle between two chords.
fn press(event: KeyEvent) {
  // The only field is the tempo's, which has no use for letters, so they still play the wall.
  is_letter = event.key.size == 1 and event.key.lower_ascii()[0] is 'a'..='z' | '?'
  is_for_field = event.in_text_field and (event.ctrl or event.meta or not is_letter)
  chosen =
    @listener.press(KeyEvent { ..event, in_text_field: is_for_field }, commands.all) else return
  if not event.repeat { commands.run(chosen) }
}

// When the focus moves on from a message, the list sends it back to where it came from, and the
// next Tab would bring it there again. If it's dropped first, Tab just goes on from the same place.
fn let_tab_pass(event: KeyEvent) {
  if event.key != "Tab" { return }
  if document.active_element?.as<HTMLElement>() is some(button) { button.blur() }
}

view Page() {
  <main class="dark" on.keydown={press(event)}>
    <div class="stage" class.hushed={not player.is_singing} class.wide-shot={camera.is_wide}>
      <Facade/>
      <Subtitles/>
      <div class="stage-controls">
        <SoundControls/>
        <button
          class="icon shot"
          aria-label="Wide shot"
          aria-pressed={camera.is_wide}
          data-tip="Wide shot"
          data-tip-keys="W"
          on.click={commands.run(:wide_shot)}
        >
          <Icon name={if camera.is_wide { icons.zoom_in } else { icons.zoom_out }}/>
        </button>
        <button
          class="icon"
          aria-label="Help"
          data-tip="How the wall works"
          data-tip-keys="?"
          on.click={help.open()}
        >
          <Icon name={icons.circle_question_mark}/>
        </button>
      </div>
    </div>
    <Panel/>
    <Reel/>
    if help.is_open { <Help/> }
    <toasts.ToastList class.over-help={help.is_open} on.keydown={let_tab_pass(event)}/>
    <tooltips.Tooltips/>
  </main>
}
