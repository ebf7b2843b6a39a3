// Which of the workbench's refusals show, where, and when they go.
import ./belt { Belt }
import ./plan { Edit, Fault, Plan }

// A refusal is shown beside the controls that it concerns.
pub type Spot = title | settings | pieces

// What's on the workbench, which is what a refusal is about.
pub data Subject { plan: Plan?, inked: Belt, lap: Int, is_at_shelf: Bool }

pub type Cue =
  | made(Edit)
  | refused(Edit, Fault)
  | typing_title
  | tool_or_piece_chosen
  | changed(before: Subject, after: Subject)

// The title's refusal lies over its label. Any other takes up room, and only one of those shows.
pub data Refusals { title: Fault? = none, other: (Spot, Fault)? = none }

pub fn Refusals.at(self, spot: Spot) -> Fault? {
  if spot == :title { return @title }
  if @other is some((place, fault)) and place == spot { fault } else { none }
}

// A title is saved or refused as it's left, which may be as a click or a stroke begins. That
// mustn't move what was pressed, so other refusals go earlier, as the typing starts. For the same
// reason the title's own refusal outlasts the edit that the press goes on to make.
pub fn Refusals.hear(edit self, cue: Cue) {
  claim if cue is :refused(change, fault) { @at(spot_of(change)) == fault }
  claim if cue is :made(:retitle(_)) | :refused(:retitle(_), _) { @other == old @other }

  match cue {
    :made(:retitle(_)) => @title = none
    :refused(:retitle(_), fault) => @title = fault
    :made(_) | :typing_title => @other = none
    :refused(change, fault) => (@title, @other) = (none, (spot_of(change), fault))
    :tool_or_piece_chosen => if @other is some((:pieces, _)) { @other = none }
    :changed(before, after) => {
      has_turned_away = before.lap != after.lap or before.is_at_shelf != after.is_at_shelf
      if has_turned_away or before.plan?.title != after.plan?.title { @title = none }
      if has_turned_away or not has_same_land_and_ink(before, after) { @other = none }
    }
  }
}

fn spot_of(change: Edit) -> Spot {
  match change {
    :retitle(_) => :title
    :repaint(_) | :add_lap | :remove_lap => :settings
    :place(_, _) | :reshape(_, _, _) | :remove(_, _) | :dig(_, _) => :pieces
  }
}

fn has_same_land_and_ink(one: Subject, other: Subject) -> Bool {
  one.plan?.laps == other.plan?.laps
    and one.plan?.backdrop == other.plan?.backdrop
    and one.inked == other.inked
}
