// Sending a walk to a friend, and opening one that was sent.
import browser
import router
import widgets/toasts
import ../player
import ../rules/link
import ./tab_storage

pub action copy_link() {
  skip if running

  code = tab_storage.code else return
  router.replace("#{code}")
  if await Clipboard.write("{window.origin}{Window.address()}") {
    toasts.show("The link to this walk is copied.", kind: :success)
  } else {
    toasts.show("This browser wouldn't copy the link, but it's in the address bar.")
  }
}

// The address has a link only for as long as that's the walk, or a reload would go back to it.
task open_link {
  restart on router.fragment()

  offer_to_play.stop()
  code = router.fragment()
  if code.is_empty() { return }
  if tab_storage.code != code {
    received =
      link.decode(code) else return toasts.show("That link doesn't hold a walk.", kind: :warning)
    offer_to_play(received.flips.size)
    player.open(received)
  }

  opened = tab_storage.code
  await until tab_storage.code != opened
  (page, _) = Window.address().cut('#')
  router.replace(Href.on_this_site(page) else "./")
}

action offer_to_play(flips: Int) {
  restart if running

  offer = "This link holds a walk of {flips.with_noun("flip", "flips")}."
  if await toasts.show_with_button(offer, "Play it", duration: 30s) { player.start_replay() }
}
