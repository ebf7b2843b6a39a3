// Puts a friend's puzzle on the shelf, and sees that it stays there. Another tab that saves at the
// same moment can overwrite it, so this tab looks after the last one that it shelved, or tried to.
import page
import widgets/toasts
import ./saves
import ./studio
import ../rules/puzzle { Puzzle }
import ../rules/report

data Newcomer { id: Text, puzzle: Puzzle, is_left_out: Bool = false }

var held: Newcomer? = none
pub live id: Text? = @held?.id
live left_out: Puzzle? = if @held is some(it) and it.is_left_out { it.puzzle } else { none }

// Shelves the puzzle unless it's there already, and opens it. Returns false if there's no room.
pub fn shelve(puzzle: Puzzle) -> Bool {
  new_id = page.uuid()
  found = saves.add(new_id, :sent(puzzle))
  @held = Newcomer { id: found else new_id, puzzle, is_left_out: found is none }
  studio.open_shelved(found else return false)
  true
}

// An overwritten puzzle is put back if there's room. One that's been left out doesn't take room
// that's made later, but a save that's heard late may turn out to have it, as may a tab with the
// same link.
pub fn look_after() {
  Newcomer { id: old_id, puzzle, is_left_out } = copy @held else return
  if not is_left_out and saves.shelved.has_lost(old_id, puzzle) and not saves.shelved.is_full() {
    saves.restore(old_id, puzzle)
  }

  if copy saves.shelved.id_of(puzzle) is some(found) {
    @held = Newcomer { id: found, puzzle }
    if is_left_out or (studio.chosen == :shelved(old_id) and found != old_id) {
      studio.open_shelved(found)
    }
  } else if saves.shelved.has_lost(old_id, puzzle) {
    @held = Newcomer { id: old_id, puzzle, is_left_out: true }
  } else {
    @held = none
  }
}

// The tab may be in the background, so this stays until it's dismissed, or the puzzle is shelved.
task say_it_is_left_out {
  run while @left_out is not none

  while await toasts.show_with_button(
    report.shelf_is_full,
    "Try again",
    kind: :error,
    duration: 0s,
  ) {
    if copy @left_out is some(sent) { _ = shelve(sent) }
  }

  @held = none
}
