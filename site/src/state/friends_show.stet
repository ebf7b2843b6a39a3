// A friend's show, which is watched in place of the player's own ink, and leaves that alone.
import ./edits
import ./newcomer
import ./saves
import ./studio
import ../rules/belt { Belt }
import ../rules/puzzle { Puzzle }

// A show of a puzzle brings the puzzle with it, since the player may not have it.
data Show { inked: Belt, puzzle: Puzzle? }

var watched: Show? = none
pub live is_on = @watched is not none
pub live inked: Belt? = @watched?.inked
pub live puzzle: Puzzle? = @watched?.puzzle

pub fn watch_scene(index: Int, sent: Belt) {
  studio.open_scene(index)
  begin(Show { inked: sent, puzzle: none })
}

pub fn watch_puzzle(played: Puzzle, sent: Belt) {
  if saves.shelved.id_of(played) is some(id) { studio.open_shelved(copy id) }
  begin(Show { inked: sent, puzzle: played })
}

fn begin(sent: Show) {
  @watched = sent
  edits.start_afresh()
}

// The studio calls this as it turns to a scene.
pub fn forget() { @watched = none }

// The player stays in the show's scene, or goes back to their last one if they lack its puzzle.
pub fn stop() {
  if not @is_on { return }
  saves.reread()
  if @puzzle is none {
    forget()
    edits.start_afresh()
  } else {
    studio.turn_to(
      if studio.current is :shelved(id, _) { :shelved(id) } else { copy studio.chosen }
    )
    saves.catch_up()
  }
}

// Returns false if the shelf has no room for the show's puzzle.
pub fn keep_ink() -> Bool {
  kept = copy @watched else return true
  if studio.current is :unshelved(_) and saves.shelved.is_full() { return false }
  stop()
  if kept.puzzle is some(sent) and not newcomer.shelve(sent) { return false }
  edits.set_ink(kept.inked)
  true
}
