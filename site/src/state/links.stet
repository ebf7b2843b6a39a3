// Opens the show or the puzzle that's in the page's address. views/sharing.stet makes those links.
import router
import widgets/toasts
import ./friends_show
import ./newcomer
import ./show
import ../rules/puzzle_link
import ../rules/ticket

pub fn open_address() {
  (show_code, puzzle_code) = (copy router.query("show"), copy router.query("puzzle"))
  if show_code is none and puzzle_code is none { return }

  // Otherwise a reload would open the link again.
  router.replace("?")
  if show_code is some(code) {
    open_show(code)
  } else if puzzle_code is some(code) {
    open_puzzle(code)
  }
}

// A link may be opened in the background, so the reason stays until it's dismissed.
fn refuse(reason: Str) { toasts.show(reason, kind: :error, duration: 0s) }

// If there's no room for it, newcomer.stet says so for as long as it's left out.
fn open_puzzle(code: Str) {
  sent = puzzle_link.read(code)
    else return refuse("That link's puzzle is damaged, or breaks the Workshop's rules.")
  _ = newcomer.shelve(sent)
}

fn open_show(code: Str) {
  if ticket.read(code) is some(sent) {
    friends_show.watch_scene(sent.scene_index, sent.inked)
  } else if puzzle_link.read_show(code) is some((played, inked)) {
    friends_show.watch_puzzle(played, inked)
  } else {
    return refuse("That link's show couldn't be read.")
  }

  show.set_house_lights(is_up: false)
}
