import ./samples { belt_of, two_gaps }
import ./scenes

fn bridged(planned: Plan, to: Int) -> Puzzle {
  puzzle_of(planned, belt_of([[(100, 100), (to, 100)]], inkwell: 600))
}

test "a scene can be sent only if it needs ink, and its ink gets him home with every lantern lit" {
  expect puzzle_of(Plan(), Belt(600)) fails Lack.needs_no_ink
  expect bridged(Plan(), 223) fails Lack.needs_no_ink
  expect puzzle_of(two_gaps(), Belt(600)) fails Lack.not_home
  expect bridged(two_gaps(), 180) fails Lack.not_home
  expect bridged(two_gaps(lantern: 143), 223) fails Lack.dark_lantern
  expect bridged(two_gaps(extras: [:doorway(300, 350, 135)]), 223) fails Lack.not_home
  expect bridged(two_gaps(lantern: 142, extras: [:doorway(300, 350, 136)]), 223).scene.title
    == "Two Gaps"
}

test "an empty belt that gets him home is enough to refuse it, even if it leaves a lantern dark" {
  expect bridged(Plan().edited(:place(0, :lantern(200, 200))), 223) fails Lack.needs_no_ink
}

test "the third star allows the answer's ink rounded up to ten, and the inkwell is twice that" {
  for (to, allowance, inkwell) in [
    (223, 130, 260), (230, 130, 260), (231, 140, 280), (401, 310, 600),
  ] {
    played = bridged(two_gaps(), to).scene
    expect played.thrifty_ink == allowance and played.inkwell == inkwell
  }
}

test "a copy of each of the eight scenes can be sent with its answer" {
  sent = scenes.all.map(played => {
    (puzzle_from(plan.copy_of(played), played.answer) else panic("it can be sent")).scene
  })

  expect (sent[3].inkwell, sent[3].thrifty_ink) == (400, 200)
  expect (sent[7].inkwell, sent[7].thrifty_ink) == (600, 410)
}

test "a scene needs no ink if he drops past its steep hill without touching it" {
  planned = plan.plan_of("Ledge", :noon, [
    [:flat(0, 144, 156), :hill(144, 161, 148, 122), :flat(161, 480, 122)],
    [:flat(0, 480, 122)],
  ])
  expect puzzle_of(planned, Belt(600)) fails Lack.needs_no_ink
  expect not travel(planned.edited(:reshape(0, 1, :hill(144, 161, 150, 124))).land(), Belt(0))
    .is_home()
}
