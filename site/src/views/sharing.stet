// Sends a show or a puzzle to a friend, and offers to keep a friend's ink.
import browser
import icons { Icon }
import widgets/dialog
import widgets/toasts
import ./workshop
import ../rules/puzzle { Lack, Puzzle, puzzle_of }
import ../rules/puzzle_link
import ../rules/report
import ../rules/shelf { Entry }
import ../rules/ticket { Ticket }
import ../state/friends_show
import ../state/saves
import ../state/show
import ../state/studio

fn page_address() -> Text { window.location.origin + window.location.pathname }

type Readiness = ready(Puzzle) | lacking(Lack)

// It's none unless the scene is the player's own.
live readiness: Readiness? = studio.own_plan.map(planned => {
  Readiness.ready(puzzle_of(planned, studio.inked)) catch lack { Readiness.lacking(lack) }
})

action copy_link(query: Text, subject: Text) {
  skip if running

  link = "{page_address()}?{query}"
  if await Clipboard.write(link) {
    toasts.show("A link to {subject} is copied.", kind: :success)
  } else {
    toasts.show("The browser wouldn't copy it. Your link is {link}", duration: 0s)
  }
}

fn share_show() {
  code = match (studio.current, @readiness) {
    (:numbered(scene_index), _) => Ticket { scene_index, inked: studio.inked }.code()
    (:shelved(_, Entry { origin: :sent(played), .. }), _)
      | (:unshelved(played), _)
      | (_, some(:ready(played))) => puzzle_link.show_code(played, studio.inked)
    (_, some(:lacking(lack))) => return toasts.show(report.what_lacks(lack), kind: :error)
    (_, none) => panic("a scene of one's own is either ready or lacking")
  }

  copy_link("show={code}", if friends_show.is_on { "your friend's show" } else { "your show" })
}

fn send_puzzle() {
  if @readiness is some(:ready(made)) {
    copy_link("puzzle={puzzle_link.code_of(made)}", "your puzzle")
  }
}

action keep_ink() {
  skip if running

  saves.reread()
  if not studio.own_ink.strokes.is_empty() and studio.own_ink != studio.inked {
    is_wanted = await dialog.confirm(
      "Put the link's ink on your belt?",
      detail: "It replaces your own ink in this scene. Undo brings yours back, but not once you've "
        + "left the scene, reloaded or closed the page, or changed this scene in another tab.",
      accept: "Use the link's",
      decline: "Keep mine",
    )
    if not is_wanted { return }
  }

  if not friends_show.keep_ink() { return workshop.say_shelf_is_full() }
  studio.leave_shelf()
  show.set_house_lights(is_up: true)
}

fn go_back() {
  friends_show.stop()
  studio.leave_shelf()
  show.set_house_lights(is_up: true)
}

pub view Watching() {
  if friends_show.is_on {
    <div class="row watching">
      <p role="status">"This is a friend's show. Watching it leaves your ink and stars alone."</p>
      <div class="row">
        <button on.click={keep_ink()}>"Keep this ink"</button>
        <button on.click={go_back()}>"Back to my ink"</button>
      </div>
    </div>
  }
}

pub view Share() {
  <button
    class="ghost"
    disabled={studio.is_at_shelf or studio.inked.strokes.is_empty()}
    on.click={share_show()}
  >
    <Icon name={icons.link}/>"Share"
  </button>
}

pub view Send() {
  if @readiness is some(state) {
    <section class="bench send" aria-label="Sending">
      <p class.is-ready={state is :ready(_)} role="status">
        match state {
          :ready(made) => {
            "Ready to send. Its third star will allow {made.scene.thrifty_ink} ink, "
            "from an inkwell of {made.scene.inkwell}."
          }
          :lacking(lack) => "{report.what_lacks(lack)}"
        }
      </p>
      <button class="primary" disabled={state is :lacking(_)} on.click={send_puzzle()}>
        <Icon name={icons.send}/>"Send as a puzzle"
      </button>
    </section>
  }
}
