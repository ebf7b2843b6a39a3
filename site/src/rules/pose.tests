import ./belt { Belt }
import ./landscape { Landscape }
import ./piece { Piece }
import ./samples { belt_of }

fn pose_over(lap: List<Piece>, position: F64) -> Pose {
  walked = journey.travel(Landscape([lap]), Belt(0))
  pose_at(walked, min(position, show_length(walked)))
}

fn place(pose: Pose) -> (F64, F64, Manner) { (pose.x, pose.y.round_to(3), pose.manner) }

test "between two strides he is drawn between their heights" {
  expect place(pose_over([:hill(0, 480, 0, 240)], 10.5)) == (10.5, 5.25, :walking)
}

test "each ending leaves him where it should" {
  expect place(pose_over([:flat(0, 480, 100)], 999.0)) == (430.0, 100.0, :cheering)
  expect place(pose_over([:flat(0, 90, 100), :flat(90, 480, 150)], 999.0))
    == (81.0, 100.0, :puzzled)
  expect pose_over([:flat(0, 90, 100)], 999.0).y < -20.0

  crumpled = pose_over([:flat(0, 90, 100), :flat(90, 480, 20)], 999.0)
  expect crumpled.y == 20.0 and crumpled.manner == :flattened
}

test "if he hits a wall in the air, he slides down it to the floor" {
  slid = pose_over([:flat(0, 90, 100), :flat(90, 105, 30), :flat(105, 480, 150)], 999.0)
  expect place(slid) == (96.0, 30.0, :puzzled)
}

test "if he overshoots he's left puzzled, on his ledge or on the ground that he was dropping to" {
  land = Landscape([[:flat(0, 480, 100)]])
  (ledge_end, rest) = each((479, 130.0), (470, 100.0))
  inked = belt_of([[(300, 100), (400, 130), (ledge_end, 130)]])
  walked = journey.travel(land, inked)
  ending = pose_at(walked, show_length(walked))
  expect place(ending) == (479.0, rest, :puzzled)
}
