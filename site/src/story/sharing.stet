// Sending a walk to a friend, and opening one that was sent.
import browser
import router
import widgets/toasts
import ../player
import ../rules/link

pub action copy_link() {
  skip if running

  shared = player.whole_walk else return
  router.replace("#{link.encode(shared)}")
  if await Clipboard.write("{window.origin}{Window.address()}") {
    toasts.show("The link to this walk is copied.", kind: :success)
  } else {
    toasts.show("This browser wouldn't copy the link, but it's in the address bar.")
  }
}

task open_link {
  restart on router.fragment()

  code = router.fragment()
  if code.is_empty() or player.whole_walk.map(link.encode) == code { return }
  received =
    link.decode(code) else return toasts.show("That link doesn't hold a walk.", kind: :warning)
  player.open(received)
  offer = "This link holds a walk of {received.flips.size.with_noun("flip", "flips")}."
  if await toasts.show_with_button(offer, "Play it", duration: 30s) { player.start_replay() }
}
