// The tool in the player's hand, and the gesture that it's in the middle of.
import ./bench
import ./show
import ./studio
import ../rules/belt { Belt }
import ../rules/journey { travel }
import ../rules/line { Point }
import ../rules/plan { Plan }
import ../rules/pose
import ../rules/sketch { Sketch, Tool }

// Only the pointer that began a gesture can go on with it, so a second finger does nothing.
data Gesture { pointer: Int, sketch: Sketch }

pub var tool = Tool.ruler
var gesture: Gesture? = none

pub live is_busy = @gesture is not none
pub live is_dry = @gesture?.sketch.is_dry else false

// The belt as it would be if the gesture ended now, and how the journey would then go.
pub live inked: Belt = @gesture?.sketch.proposed else studio.inked
pub live rehearsal = travel(studio.scene.land, @inked)
pub live floor = @rehearsal.floor_at_end(studio.scene.land, @inked)
pub live ending = pose.pose_at(@rehearsal, @floor, pose.show_length(@rehearsal))

pub fn pick_up(chosen: Tool) {
  bench.work_on(is_land: false)
  @tool = chosen
}

pub fn press(pointer: Int, at: Point, reach: F64) {
  if @is_busy or studio.is_watching or bench.is_shaping or not show.are_lights_up { return }
  begun = sketch.begin(@tool, studio.inked, at, reach, studio.scene.land.corners()) else return
  show.pause()
  @gesture = Gesture { pointer, sketch: begun }
}

pub fn move(pointer: Int, to: Point) {
  if edit @gesture is some(held) and held.pointer == pointer { held.sketch.follow(to) }
}

pub fn release(pointer: Int) {
  if @gesture?.pointer != pointer { return }
  finished = copy @inked
  change_work(() => studio.set_ink(finished))
}

pub fn interrupt(pointer: Int) {
  if @gesture?.pointer == pointer { cancel() }
}

pub fn cancel() { @gesture = none }

pub fn let_go_and_rewind() {
  cancel()
  show.rewind()
}

pub fn undo() { change_work(() => studio.undo()) }
pub fn redo() { change_work(() => studio.redo()) }

pub fn wipe() {
  change_work(() => studio.set_ink(Belt(studio.scene.inkwell)))
}

pub fn set_plan(edited: Plan) { change_work(() => studio.set_plan(edited)) }

// The scroll stays where it was, unless the walker can no longer get that far.
fn change_work(change: fn()) {
  cancel()
  (before, scrolled) = (copy studio.work, show.scrolled)
  change()
  if studio.work != before { show.stop_at(scrolled) }
}
