// Saves each edit to the land or the ink of the scene that is on, and keeps them for Undo.
import extra/undo { History }
import ./friends_show
import ./hand
import ./saves
import ./studio
import ../rules/belt { Belt }
import ../rules/plan { Plan }
import ../rules/shelf { Work }

// The land and the belt that the history, and any gesture in hand, go on from.
var last_known: Work? = none
var history = History<Work>.new()
pub live can_undo = @history.can_undo()
pub live can_redo = @history.can_redo()

tested claim if friends_show.is_on { not (@can_undo or @can_redo or hand.is_busy) }

pub fn set_ink(changed: Belt) { set_work(Work { ..studio.work, inked: changed }) }
pub fn set_plan(changed: Plan) { set_work(Work { ..studio.work, plan: changed }) }

fn set_work(changed: Work) {
  if changed == studio.work { return }
  @history.record(studio.work)
  save(changed)
}

pub fn undo() {
  var earlier = copy studio.work
  if @history.undo(edit earlier) { save(earlier) }
}

pub fn redo() {
  var later = copy studio.work
  if @history.redo(edit later) { save(later) }
}

fn save(changed: Work) {
  is_kept = saves.keep(copy studio.current, copy studio.work, changed)
  if is_kept { @last_known = changed } else { start_afresh() }
  saves.catch_up()
}

pub fn forget_if_stale() {
  if studio.work != @last_known { start_afresh() }
}

// The belt or the land has been swapped, here or by another tab, so nothing that was begun on the
// old one applies.
pub fn start_afresh() {
  @last_known = studio.work
  @history.clear()
  hand.let_go_and_rewind()
}
