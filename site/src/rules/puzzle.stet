// A built scene and the ink that solves it, which together can be sent to a friend.
import ./belt { Belt }
import ./journey { travel }
import ./notation { Drawing, belt_from, drawing_of }
import ./plan { Plan }
import ./scene { Scene }

pub type Puzzle { pub readonly plan: Plan, pub readonly scene: Scene, answer: Belt }
  // It needs ink.
  claim travel(@scene.land, Belt(@scene.inkwell)).mishap is not none

  // Its penciled answer fits its inkwell, and earns three stars.
  claim drawing_of(@answer) == @scene.answer and @answer.inkwell == @scene.inkwell
  claim @scene.stars(@answer, travel(@scene.land, @answer)) == 3

// What keeps a scene from being sent.
pub type Lack = needs_no_ink | not_home | dark_lantern

pub fn puzzle_of(planned: Plan, inked: Belt) -> Puzzle fails Lack {
  require inked.inkwell == plan.inkwell

  spec used = inked.ink_used()
  claim if succeeds {
    result.plan == planned
      and result.scene.land == planned.land()
      and result.scene.answer == drawing_of(inked)
  }

  claim if succeeds {
    result.scene.thrifty_ink % 10 == 0
      and used <= result.scene.thrifty_ink < used + 10
      and result.scene.inkwell == min(2 * result.scene.thrifty_ink, 600)
  }

  // It's refused just if it needs no ink, or these strokes don't get him home with every lantern
  // lit.
  claim every same_ink: Belt {
    land = planned.land()
    well = same_ink.inkwell
    if same_ink.strokes == inked.strokes and well == min((used + 9) / 10 * 20, 600) {
      walked = travel(land, same_ink)
      succeeds
        == (travel(land, Belt(well)).mishap is not none
          and walked.mishap is none
          and land.lanterns.all(lantern => walked.lights(lantern)))
    }
  }

  allowance = inked.ink_used().round_up(10)
  played = Scene {
    ..planned.scene(),
    story: "A puzzle from a friend's Workshop. Whatever you ink will come around on every lap.",
    hint: "Its maker got him home with {inked.strokes.size.with_noun("stroke", "strokes")}.",
    inkwell: min(2 * allowance, plan.inkwell),
    thrifty_ink: allowance,
    answer: drawing_of(inked),
  }

  answer =
    Belt(played.inkwell).with_strokes(inked.strokes) else panic("the inkwell holds the answer")
  if travel(played.land, Belt(played.inkwell)).is_home() { fail Lack.needs_no_ink }
  stars = played.stars(answer, travel(played.land, answer))
  if stars == 0 { fail Lack.not_home }
  if stars == 1 { fail Lack.dark_lantern }
  Puzzle { plan: planned, scene: played, answer }
}

// A puzzle from outside may have been tampered with, so it has to pass the same tests as one that's
// sent from here.
pub fn puzzle_from(planned: Plan, answer: Drawing) -> Puzzle? {
  some(puzzle_of(planned, try belt_from(answer, plan.inkwell))) catch _ { none }
}
