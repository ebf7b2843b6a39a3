// Sends a show to a friend, and opens one that a friend has sent.
import browser
import icons { Icon }
import router
import widgets/dialog
import widgets/toasts
import ../rules/ticket { Ticket }
import ../state/show
import ../state/studio

fn page_address() -> Text { window.location.origin + window.location.pathname }

action copy_link() {
  skip if running

  code = Ticket { scene_index: studio.scene_index, inked: studio.inked }.code()
  link = "{page_address()}?show={code}"
  whose = if studio.is_watching { "your friend's" } else { "your" }
  if await Clipboard.write(link) {
    toasts.show("A link to {whose} show is copied.", kind: :success)
  } else {
    toasts.show("The browser wouldn't copy it. Your link is {link}", duration: 0s)
  }
}

fn open_link() {
  code = copy router.query("show") else return

  // Otherwise a reload would open the friend's show again.
  router.replace("?")
  sent =
    ticket.read(code) else return toasts.show("That link's show couldn't be read.", kind: :error)
  studio.open_scene(sent.scene_index)
  studio.watch(sent.inked)
  show.set_house_lights(is_up: false)
}

action keep_ink() {
  skip if running

  studio.reread_saves()
  if not studio.own_ink.strokes.is_empty() and studio.own_ink != studio.inked {
    is_wanted = await dialog.confirm(
      "Put the link's ink on your belt?",
      detail: "It replaces your own ink in this scene. Undo brings yours back, but not once you've "
        + "left the scene, reloaded or closed the page, or changed this scene in another tab.",
      accept: "Use the link's",
      decline: "Keep mine",
    )
    if not is_wanted { return }
  }

  studio.keep_friends_ink()
  studio.leave_shelf()
  show.set_house_lights(is_up: true)
}

fn go_back() {
  studio.stop_watching()
  studio.leave_shelf()
  show.set_house_lights(is_up: true)
}

pub view Watching() {
  if studio.is_watching {
    <div class="row watching">
      <p role="status">"This is a friend's show. Watching it leaves your ink and stars alone."</p>
      <div class="row">
        <button on.click={keep_ink()}>"Keep this ink"</button>
        <button on.click={go_back()}>"Back to my ink"</button>
      </div>
    </div>
  }
}

pub view Share() {
  task on_arrival { open_link() }

  <button
    class="ghost"
    disabled={studio.is_at_shelf or not studio.is_numbered or studio.inked.strokes.is_empty()}
    on.click={copy_link()}
  >
    <Icon name={icons.link}/>"Share"
  </button>
}
