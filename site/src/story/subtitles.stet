// The words at the foot of the wall. A screen reader announces them at each flip.
import icons { Icon }
import ../player
import ../rules/narration

pub view Subtitles() {
  <div class="subtitles" role="status">
    if player.current is some(walk) {
      <p class="sr-only">"{walk.here().chord().name()}."</p>
      if narration.return_notice(walk) is some(notice) {
        <p class="notice"><Icon name={icons.repeat}/>{notice}</p>
      }
      if player.last_cut is some(cut) {
        <p class="subtitle cut">{narration.tell_cut(cut)}</p>
      } else {
        <p class="subtitle">{narration.subtitle(walk.here().chord(), player.last_move)}</p>
      }
    } else {
      <p class="subtitle">
        "Pick a chord between any three windows, or knock on a window to hear its note."
      </p>
    }
  </div>
}
