// Sends a show to a friend, and opens one that a friend has sent.
import browser
import icons { Icon }
import router
import widgets/dialog
import widgets/toasts
import ../rules/ticket { Ticket }
import ../state/show
import ../state/studio

fn page_address() -> Text { window.location.origin + window.location.pathname }

action copy_link() {
  skip if running

  code = Ticket { scene_index: studio.scene_index, inked: studio.inked }.code()
  link = "{page_address()}?show={code}"
  if await Clipboard.write(link) {
    toasts.show("A link to your show is copied.", kind: :success)
  } else {
    toasts.show("The browser wouldn't copy it. Your link is {link}", duration: 0s)
  }
}

fn open_link() {
  code = copy router.query("show") else return

  // Otherwise a reload would put the friend's ink back over any later work.
  router.replace("?")
  sent =
    ticket.read(code) else return toasts.show("That link's show couldn't be read.", kind: :error)
  studio.open_scene(sent.scene_index)
  if not studio.inked.strokes.is_empty() and studio.inked != sent.inked {
    is_wanted = await dialog.confirm(
      "Put the link's ink on your belt?",
      detail: "It replaces your own ink in this scene. Undo brings yours back, but not once you've "
        + "left the scene, reloaded or closed the page, or changed this scene in another tab.",
      accept: "Use the link's",
      decline: "Keep mine",
    )
    if not is_wanted { return }
  }

  studio.set_ink(sent.inked)
  show.set_house_lights(is_up: false)
}

pub view Share() {
  task on_arrival { await open_link() }

  <button class="ghost" disabled={studio.inked.strokes.is_empty()} on.click={copy_link()}>
    <Icon name={icons.link}/>"Share"
  </button>
}
