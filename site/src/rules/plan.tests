import ./belt { Belt }
import ./journey { travel }
import ./line { Point }
import ./piece { Kind }
import ./samples { belt_of, two_gaps }
import ./scenes

fn fault_of(planned: Plan, change: Edit) -> Fault? {
  _ = planned.edited(change) catch fault { return fault }
  none
}

test "a new scene is three level laps, and he gets home on an empty belt" {
  expect Plan().laps == List.filled(3, level_lap(100))
  expect travel(Plan().land(), Belt(600)).is_home()
}

test "an edit that breaks a limit is refused for that reason, and one just within it isn't" {
  edits: List<(Edit, Fault, Edit)> = [
    (:reshape(0, 0, :flat(0, 181, 100)), :overlapping, :reshape(0, 0, :flat(0, 180, 100))),
    (:reshape(0, 0, :flat(10, 100, 100)), :no_start, :reshape(1, 0, :flat(10, 100, 100))),
    (:reshape(2, 0, :flat(0, 470, 100)), :no_doorstep, :reshape(2, 0, :flat(430, 480, 90))),
    (:reshape(2, 0, :flat(431, 480, 100)), :no_doorstep, :reshape(2, 0, :hill(0, 480, 90, 90))),
    (:reshape(2, 0, :hill(0, 480, 90, 91)), :no_doorstep, :remove(1, 0)),
    (:place(1, :lantern(200, 231)), :bad_height, :place(1, :lantern(200, 230))),
    (:place(0, :hill(110, 170, 50, 19)), :bad_height, :place(0, :hill(110, 170, 50, 20))),
    (:place(0, :brambles(20, 25, 100)), :narrow, :place(0, :brambles(20, 26, 100))),
    (:place(0, :crag(60, 20, 150)), :narrow, :place(0, :crag(20, 60, 150))),
    (:place(0, :doorway(-1, 20, 150)), :off_the_lap, :place(0, :doorway(0, 20, 150))),
    (:place(0, :lantern(481, 150)), :off_the_lap, :place(0, :lantern(480, 150))),
    (:place(2, :flat(5, 60, 90)), :sliver, :place(2, :flat(6, 60, 90))),
    (:place(0, :hill(20, 95, 90, 99)), :sliver, :place(0, :hill(20, 94, 90, 99))),
    (:place(2, :flat(60, 20, 90)), :narrow, :place(2, :flat(20, 60, 90))),
    (:place(2, :flat(Int.min_value(), 60, 90)), :off_the_lap, :place(2, :flat(0, 60, 90))),
    (:place(2, :flat(400, 440, 90)), :no_doorstep, :place(2, :flat(400, 480, 90))),
    (:place(2, :flat(400, 430, 101)), :no_doorstep, :place(2, :flat(400, 430, 99))),
    (:dig(1, Span(300, 481)), :ravine_off_the_lap, :dig(1, Span(300, 480))),
    (:dig(1, Span(-1, 50)), :ravine_off_the_lap, :dig(1, Span(0, 50))),
    (:dig(1, Span(Int.min_value(), Int.max_value())), :ravine_off_the_lap, :dig(1, Span(0, 480))),
    (:dig(0, Span(300, 305)), :narrow_ravine, :dig(0, Span(306, 300))),
    (:dig(1, Span(150, 223)), :nothing_to_dig, :dig(1, Span(150, 224))),
    (:dig(0, Span(300, 475)), :sliver, :dig(0, Span(300, 474))),
    (:dig(0, Span(0, 50)), :no_start, :dig(0, Span(6, 50))),
    (:dig(2, Span(400, 431)), :no_doorstep, :dig(2, Span(400, 430))),
    (:retitle("橋".repeat(41)), :bad_title, :retitle("橋".repeat(40))),
    (:retitle(" "), :bad_title, :retitle("x")),
  ]

  for (bad, fault, good) in edits {
    expect fault_of(two_gaps(), bad) == fault and fault_of(two_gaps(), good) is none
  }
}

test "a lap holds twelve pieces" {
  var planned = two_gaps()
  for i in 0..10 { planned = planned.edited(:place(0, :lantern(10 * i, 200))) }
  expect fault_of(planned, :place(0, :lantern(300, 200))) == some(:crowded)
  expect fault_of(planned, :place(1, :lantern(300, 200))) is none
}

test "new ground replaces the ground between its ends, and nothing else does" {
  expect two_gaps().edited(:place(1, :hill(100, 300, 100, 130))).laps[1]
    == [:flat(0, 100, 100), :flat(300, 480, 100), :lantern(200, 125), :hill(100, 300, 100, 130)]
  expect two_gaps().edited(:place(0, :flat(0, 480, 60))).laps[0] == level_lap(60)
  expect two_gaps().edited(:place(2, :brambles(100, 300, 100))).laps[2]
    == [:flat(0, 480, 100), :brambles(100, 300, 100)]
}

test "a ravine takes all the ground between its ends, and leaves what stood on it" {
  expect two_gaps().edited(:dig(1, Span(100, 300))).laps == [
    two_gaps().laps[0],
    [:flat(0, 100, 100), :flat(300, 480, 100), :lantern(200, 125)],
    level_lap(100),
  ]
  expect two_gaps().edited(:dig(1, Span(0, 480))).laps[1] == [:lantern(200, 125)]
}

test "it's the pieces that are left after a cut that count toward the twelve" {
  var planned = two_gaps()
  for i in 0..10 { planned = planned.edited(:place(0, :lantern(10 * i, 200))) }
  expect fault_of(planned, :place(0, :flat(0, 200, 90))) is none
  expect fault_of(planned, :place(0, :flat(50, 200, 90))) == some(:crowded)
  expect fault_of(planned, :dig(0, Span(50, 200))) is none
  expect fault_of(planned, :dig(0, Span(300, 350))) == some(:crowded)
}

test "an added lap is level with the doorstep, and there are two to five" {
  four = two_gaps().edited(:reshape(2, 0, :flat(0, 480, 95))).edited(:add_lap)
  expect four.laps.size == 4 and four.laps[3] == level_lap(95)
  expect fault_of(four.edited(:add_lap), :add_lap) == some(:too_many_laps)
  expect fault_of(two_gaps().edited(:remove_lap), :remove_lap) == some(:too_few_laps)
  expect fault_of(two_gaps().edited(:remove(1, 1)), :remove_lap) == some(:no_doorstep)
}

fn has_room_for_cottage(last_lap: Lap) -> Bool {
  _ = plan_of("Doorstep", :noon, [level_lap(100), last_lap]) catch _ { return false }
  true
}

test "a doorstep may be in pieces, but has no gap, no step, and no cliff over its start" {
  expect has_room_for_cottage([:flat(450, 480, 90), :flat(0, 450, 90)])
  expect not has_room_for_cottage([:flat(451, 480, 90), :flat(0, 450, 90)])
  expect not has_room_for_cottage([:flat(450, 480, 90), :flat(0, 450, 89)])
  expect has_room_for_cottage([:flat(0, 430, 89), :flat(430, 480, 90)])
  expect not has_room_for_cottage([:flat(0, 430, 91), :flat(430, 480, 90)])
  expect has_room_for_cottage([:hill(400, 430, 200, 90), :flat(430, 480, 90)])
}

test "he walks a copy of each scene just as he walks the scene" {
  for played in scenes.all {
    answer = belt_of(played.answer, inkwell: played.inkwell)
    land = copy_of(played).land()
    expect land.lanterns == played.land.lanterns
    for inked in [answer, Belt(0)] { expect travel(land, inked) == travel(played.land, inked) }
  }
}

// On so coarse a grid, pieces often touch, overlap, and lie at the ends of the lap.
type Column = Int where 0 <= it <= 12
type Row = Int where 0 <= it <= 7
type Steps = List<(Kind, u8, u8, Column, Column, Row, Row)> where it.size <= 30

test "whatever is built can be walked, and a copy of it is the same plan" (steps: Steps) {
  var planned = Plan()
  for (kind, lap_choice, choice, from, to, first, last) in steps {
    lap = Int(lap_choice) % planned.laps.size
    piece = kind.between(
      Point { x: 40 * min(from, to), y: 20 + 30 * first },
      Point { x: 40 * max(from, to), y: 20 + 30 * last },
    )
    index = Int(choice) % 10
    change: Edit = match index {
      _ if index < planned.laps[lap].size => :reshape(lap, index, piece)
      6 => :add_lap
      7 => :remove_lap
      8 | 9 => :dig(lap, Span(40 * from, 40 * to))
      else => :place(lap, piece)
    }

    planned = planned.edited(change) catch _ { continue }
  }

  land = planned.land()
  expect travel(land, Belt(0)).path.size > 0 and land.doorstep() == planned.doorstep()
  expect copy_of(Scene { ..scenes.all[0], title: planned.title, land }) == planned
}
