// The workbench: whether it's the land or the ink that's being worked on, and which piece.
import ./edits
import ./hand
import ./studio
import ../rules/piece { Piece }
import ../rules/plan { Edit }
import ../rules/refusals { Cue, Refusals, Subject }
import ../rules/shaping { LandTool }

var prefers_land = false
pub live is_shaping = @prefers_land and studio.is_own_scene

// Land is shaped a lap at a time, so one is then always in front.
pub live lap = studio.lap_in_front else 0
pub live lap_in_front: Int? = if @is_shaping { @lap } else { studio.lap_in_front }
pub live pieces: List<Piece> = studio.own_plan.map(planned => planned.laps[@lap]) else []

pub var tool = LandTool.arrange

// The chosen piece is known by its lap and its figures, so that an Undo or another tab's edit can't
// pass the choice to another piece.
var choice: (Int, Piece)? = none
pub live chosen_index: Int? = @pieces.find_where(piece => @choice == some((@lap, piece)))
pub live chosen: Piece? = @chosen_index.map(index => @pieces[index])

// The bench only says what has happened. rules/refusals.stet decides what then shows.
pub var refusals = Refusals {}

pub fn tell(cue: Cue) { @refusals.hear(cue) }

live subject = Subject {
  plan: studio.own_plan,
  inked: studio.inked,
  lap: @lap,
  is_at_shelf: studio.is_at_shelf,
}

var last_subject: Subject? = none

task follow_subject {
  restart on @subject

  if copy @last_subject is some(before) { tell(:changed(before, @subject)) }
  @last_subject = @subject
}

pub fn work_on(is_land: Bool) {
  hand.cancel()
  @prefers_land = is_land
}

pub fn start_building() {
  work_on(is_land: true)
  pick_up(:arrange)
}

pub fn pick_up(next: LandTool) {
  hand.cancel()
  @tool = next
  @choice = none
  tell(:tool_or_piece_chosen)
}

pub fn choose(piece: Piece) {
  @tool = :arrange
  @choice = (@lap, piece)
  tell(:tool_or_piece_chosen)
}

pub fn turn_to_lap(next: Int) {
  if not @is_shaping { return studio.toggle_lap(next) }
  hand.cancel()
  if next != @lap { studio.toggle_lap(next) }
}

// An edit that would break a limit changes nothing, and says why.
pub fn make(change: Edit) {
  planned = copy studio.own_plan else return
  edited = planned.edited(change) catch fault { return tell(:refused(change, fault)) }
  tell(:made(change))

  // Any press can end the typing of a title, so that edit leaves the gesture and the show alone.
  if change is :retitle(_) { edits.set_plan(edited) } else { hand.set_plan(edited) }
  if change is :place(_, piece) | :reshape(_, _, piece) { choose(piece) }
}

pub fn remove_chosen() {
  if @is_shaping and @chosen_index is some(index) { make(:remove(@lap, index)) }
}
