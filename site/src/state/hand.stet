// The tool in the player's hand, and the gesture that it's in the middle of.
import ./bench
import ./edits
import ./friends_show
import ./show
import ./studio
import ../rules/belt { Belt }
import ../rules/journey { travel }
import ../rules/line { Point, nearest }
import ../rules/piece { Piece }
import ../rules/plan { Edit, Plan }
import ../rules/pose
import ../rules/shaping { Shaping }
import ../rules/sketch { Sketch, Tool }

// Only the pointer that began a gesture can go on with it, so a second finger does nothing.
data Gesture { pointer: Int, motion: Motion }
type Motion = ink(Sketch) | land(Shaping)

pub var tool = Tool.ruler
var gesture: Gesture? = none
live inking: Sketch? = if @gesture?.motion is some(:ink(drawn)) { drawn } else { none }
live building: Shaping? = if @gesture?.motion is some(:land(held)) { held } else { none }

pub live is_busy = @gesture is not none
pub live is_dry = @inking?.is_dry else false

// The edit in hand, and the plan that it would make, unless that would be refused.
pub live proposed: Edit? = @building?.proposed()

live planned: Plan? = if @proposed is some(change) and studio.own_plan is some(before) {
  some(before.edited(change)) catch _ { none }
} else {
  none
}

pub live is_refused = @building is not none and @planned is none
pub live pieces: List<Piece> = @planned.map(edited => edited.laps[bench.lap]) else bench.pieces

// The scene and the belt as they would be if the gesture ended now, and how the journey would then
// go.
pub live scene = @planned?.scene() else studio.scene
pub live inked: Belt = @inking?.proposed else studio.inked
pub live rehearsal = travel(@scene.land, @inked)
pub live ending = pose.pose_at(@rehearsal, pose.show_length(@rehearsal))

pub fn pick_up(chosen: Tool) {
  bench.work_on(is_land: false)
  @tool = chosen
}

// A pointer that `is_exact` doesn't slip, so no magnet pulls the land that it shapes.
pub fn press(pointer: Int, at: Point, reach: F64, is_exact: Bool = false) {
  if @is_busy or friends_show.is_on or not show.are_lights_up { return }
  motion = begin_motion(at, reach, is_exact) else return
  show.pause()
  @gesture = Gesture { pointer, motion }
}

fn begin_motion(at: Point, reach: F64, is_exact: Bool) -> Motion? {
  if bench.is_shaping and studio.own_plan is some(before) {
    pull = if is_exact { 0 } else { nearest(reach / 2.0) }
    (lap, chosen) = (bench.lap, bench.chosen_index)
    return :land(try shaping.begin(before, lap, bench.tool, chosen, at, nearest(reach), pull))
  }

  :ink(try sketch.begin(@tool, studio.inked, at, reach, studio.scene.land.corners()))
}

pub fn move(pointer: Int, to: Point) {
  if edit @gesture is some(held) and held.pointer == pointer {
    match edit held.motion {
      :ink(drawn) => drawn.follow(to)
      :land(shaped) => shaped.follow(to)
    }
  }
}

pub fn release(pointer: Int) {
  if @gesture?.pointer != pointer { return }
  if @building?.proposed() is some(change) {
    cancel()
    return bench.make(change)
  }

  finished = copy @inked
  change_work(() => edits.set_ink(finished))
}

pub fn interrupt(pointer: Int) {
  if @gesture?.pointer == pointer { cancel() }
}

pub fn cancel() { @gesture = none }

pub fn let_go_and_rewind() {
  cancel()
  show.rewind()
}

pub fn undo() { change_work(() => edits.undo()) }
pub fn redo() { change_work(() => edits.redo()) }

pub fn wipe() { change_work(() => edits.set_ink(Belt(studio.scene.inkwell))) }

pub fn set_plan(edited: Plan) { change_work(() => edits.set_plan(edited)) }

// The scroll stays where it was, unless the walker can no longer get that far.
fn change_work(change: fn()) {
  cancel()
  (before, scrolled) = (copy studio.work, show.scrolled)
  change()
  if studio.work != before { show.stop_at(scrolled) }
}
