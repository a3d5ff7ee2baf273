// Windows in Harmony: an apartment wall whose triangles of windows are chords.
import ./picture/facade { Facade }

view Page() {
  <main class="dark">
    <div class="stage"><Facade/></div>
  </main>
}
