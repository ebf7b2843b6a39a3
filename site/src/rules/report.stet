// Says in words how a journey goes, how steep a line is, and what the Workshop makes of a scene.
import ./belt
import ./journey { Journey }
import ./line { Line }
import ./piece { Piece, Kind }
import ./plan { Fault }
import ./puzzle { Lack }
import ./scene { Scene }
import ./shelf
import ./walker { Mishap, Solid, fine }

pub type Outcome = clear | stopped | unreached

pub data LapReport { lap: Int, outcome: Outcome, summary: Text }

// With no floor under him, land that he hits only turns him down into the ravine.
fn as_seen(mishap: Mishap, floor: Int?) -> Mishap {
  if mishap is :blocked(solid) and solid.material != :ink and floor is none {
    :lost
  } else {
    mishap
  }
}

pub fn lap_reports(played: Scene, walked: Journey) -> List<LapReport> {
  List.filled_by(played.land.laps, lap => lap_report(played, walked, lap))
}

fn lap_report(played: Scene, walked: Journey, lap: Int) -> LapReport {
  if lap > walked.last_lap() {
    return LapReport { lap, outcome: :unreached, summary: "Not reached" }
  }

  if lap == walked.last_lap() and walked.mishap is some(mishap) {
    return LapReport { lap, outcome: :stopped, summary: in_brief(as_seen(mishap, walked.floor)) }
  }

  is_missed = played.land.lanterns_on(lap).any(at => not walked.lights(at))
  LapReport { lap, outcome: :clear, summary: if is_missed { "Misses a lantern" } else { "Clear" } }
}

fn in_brief(mishap: Mishap) -> Text {
  match mishap {
    :lost => "Falls in"
    :overshot => "Overshoots"
    :crumpled(_, _) => "Drops too far"
    :blocked(solid) => if is_steep_ink(solid) { "Too steep" } else { "Blocked" }
  }
}

fn is_steep_ink(solid: Solid) -> Bool { solid.material == :ink and not solid.is_gentle }

pub fn verdict(played: Scene, walked: Journey, is_watching: Bool = false) -> Text {
  if walked.mishap is some(mishap) {
    return "On lap {walked.last_lap() + 1}, {in_full(as_seen(mishap, walked.floor), is_watching)}."
  }

  if played.land.lanterns.is_empty() { return "He gets home." }
  "He gets home, with {played.lanterns_lit(walked)} of {played.land.lanterns.size} lanterns lit."
}

fn in_full(mishap: Mishap, is_watching: Bool) -> Text {
  match mishap {
    :lost => "he falls into the ravine"
    :overshot => "he passes over his cottage"
    :crumpled(_, drop) => "he drops {drop.ceil_div(fine)}, and crumples"
    :blocked(solid) => match solid.material {
      :ink if not solid.is_gentle => "he stops at a line steeper than {walker.steepest_degrees}°"
      :ink if is_watching => "the ink is across his way"
      :ink => "your ink is across his way"
      :ground => "he runs into a cliff"
      :doorway => "he is too high for the doorway"
      :crag => "he is too high for the tunnel"
      :brambles => "he meets the brambles"
    }
  }
}

pub fn slope_of(drawn: Line) -> Text {
  if drawn.is_gentle() { "{drawn.degrees()}°" } else { "{drawn.degrees()}° steep" }
}

pub table name_of(kind: Kind) -> Str {
  :flat     => "Ground"
  :hill     => "Hill"
  :doorway  => "Gatehouse"
  :crag     => "Crag"
  :brambles => "Brambles"
  :lantern  => "Lantern"
}

pub fn describe(piece: Piece) -> Text {
  (name, left, right) = (name_of(piece.kind()), piece.left(), piece.right())
  match piece.kind() {
    :lantern => "{name} {left.x} at {left.y}"
    :hill => "{name} {left.x}–{right.x} at {left.y} to {right.y}"
    else => "{name} {left.x}–{right.x} at {left.y}"
  }
}

pub fn reason_for(fault: Fault) -> Text {
  match fault {
    :bad_title => "A title needs 1 to {plan.longest_title} characters."
    :too_few_laps => "A scene needs at least {plan.fewest_laps} laps."
    :too_many_laps => "A scene has {plan.most_laps} laps at most."
    :crowded => "A lap holds {plan.most_pieces} pieces at most."
    :off_the_lap => "A piece has to lie from 0 to {belt.length} along."
    :bad_height => "A piece's heights have to be from {plan.lowest} to {plan.highest}."
    :narrow => "A piece has to be at least {plan.narrowest} wide."
    :overlapping => "Pieces of ground may touch, but not overlap."
    :no_start => "He needs ground where he starts, at 0 of lap 1."
    :no_doorstep => "His cottage needs ground of one level height, "
      + "from {plan.doorstep_start} to {belt.length} of the last lap."
    :sliver => "That would leave a piece of ground less than {plan.narrowest} wide."
    :ravine_off_the_lap => "A ravine has to lie from 0 to {belt.length} along."
    :narrow_ravine => "A ravine has to be at least {plan.narrowest} wide."
    :nothing_to_dig => "There's no ground there to dig."
  }
}

pub table what_lacks(lack: Lack) -> Str {
  :needs_no_ink => "This scene can't be sent: it needs no ink, since an empty belt gets him home."
  :not_home     => "This scene can't be sent until your ink gets him home."
  :dark_lantern => "This scene can't be sent while a lantern stays dark."
}

pub const shelf_is_full =
  "The shelf is full, with {shelf.capacity} scenes. Delete one to make room."
