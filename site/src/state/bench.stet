// The workbench: whether it's the land or the ink that's being worked on, and which piece.
import ./edits
import ./hand
import ./studio
import ../rules/feature { Feature }
import ../rules/plan { Edit, Fault }
import ../rules/shaping { LandTool }

var prefers_land = false
pub live is_shaping = @prefers_land and studio.is_own_scene

// Land is shaped a lap at a time, so one is then always in front.
pub live lap = studio.lap_in_front else 0
pub live lap_in_front: Int? = if @is_shaping { @lap } else { studio.lap_in_front }
pub live pieces: List<Feature> = studio.own_plan.map(planned => planned.laps[@lap]) else []

pub var tool = LandTool.arrange

// The chosen piece is known by its lap and its figures, so that an Undo or another tab's edit can't
// pass the choice to another piece.
var choice: (Int, Feature)? = none
pub live chosen_index: Int? = @pieces.find_where(piece => @choice == some((@lap, piece)))
pub live chosen: Feature? = @chosen_index.map(index => @pieces[index])

// Why the last edit was refused, if it was. Each is shown beside the controls that it concerns.
pub var piece_fault: Fault? = none
pub var scene_fault: Fault? = none
pub var title_fault: Fault? = none

pub fn forget_faults() { (@piece_fault, @scene_fault) = (none, none) }

task forget_old_faults {
  restart on studio.own_plan?.laps, studio.scene.backdrop, studio.inked, studio.is_at_shelf, @lap

  forget_faults()
}

// A title may be refused as a click or a stroke begins, so its reason outlasts that edit.
task forget_title_fault {
  restart on studio.scene.title, studio.is_at_shelf, @lap

  @title_fault = none
}

pub fn work_on(is_land: Bool) {
  hand.cancel()
  @prefers_land = is_land
}

pub fn start_building() {
  work_on(is_land: true)
  pick_up(:arrange)
}

pub fn pick_up(next: LandTool) {
  hand.cancel()
  @tool = next
  @choice = none
  @piece_fault = none
}

pub fn choose(piece: Feature) {
  @tool = :arrange
  @choice = (@lap, piece)
  @piece_fault = none
}

pub fn turn_to_lap(next: Int) {
  if not @is_shaping { return studio.toggle_lap(next) }
  hand.cancel()
  if next != @lap { studio.toggle_lap(next) }
}

// An edit that would break a limit changes nothing, and says why.
pub fn make(change: Edit) {
  planned = copy studio.own_plan else return
  forget_faults()
  edited = planned.edited(change) catch fault {
    @title_fault = none
    is_to_piece = change is :place(_, _) | :reshape(_, _, _) | :remove(_, _) | :dig(_, _)
    if is_to_piece { @piece_fault = fault } else { @scene_fault = fault }
    return
  }

  hand.set_plan(edited)
  if change is :place(_, piece) | :reshape(_, _, piece) { choose(piece) }
}

// A press anywhere can end the typing, so this mustn't move or change what was pressed. Unlike
// other edits, it leaves the show alone.
pub fn retitle(typed: Str) {
  planned = copy studio.own_plan else return
  @title_fault = none
  edited = planned.edited(:retitle(typed)) catch fault {
    @title_fault = fault
    return
  }

  edits.set_plan(edited)
}

pub fn remove_chosen() {
  if @is_shaping and @chosen_index is some(index) { make(:remove(@lap, index)) }
}
