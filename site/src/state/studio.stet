// The scene that is on, the ink on its belt, and the journey that they make.
import extra/undo { History }
import ../rules/belt { Belt }
import ../rules/journey { travel }
import ../rules/scenes

pub live scene = scenes.all[0]
pub var inked = Belt(scenes.all[0].inkwell)
pub live walked = travel(@scene.land, @inked)

var history = History<Belt>.new()
pub live can_undo = @history.can_undo()
pub live can_redo = @history.can_redo()

pub fn set_ink(changed: Belt) { @history.change(edit @inked, it => it = changed) }
pub fn undo() { @history.undo(edit @inked) }
pub fn redo() { @history.redo(edit @inked) }

// The lap that has been brought to the front of the light table, if any.
pub var lap_in_front: Int? = none

pub fn toggle_lap(lap: Int) {
  @lap_in_front = if @lap_in_front == lap { none } else { lap }
}
