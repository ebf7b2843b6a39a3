import ./piece { Piece }
import ./scenes

fn spots(land: Landscape, lap: Int) -> List<(Int, Int)> {
  tags_on(land, lap).map(tag => (tag.x, tag.y))
}

test "level ground and gatehouses are numbered, each on its own lap" {
  land = scenes.all[1].land
  expect spots(land, 0) == [(12, 120), (332, 120)]
  expect spots(land, 1) == [(27, 120), (147, 95), (187, 167)]
}

test "the numbers that lay on the Home mark in scenes 1 and 8 stand just before it" {
  expect spots(scenes.all[0].land, 2).last() == some((422, 105))
  expect spots(scenes.all[7].land, 2).last() == some((422, 100))
}

test "a number with no room before the mark goes under it, or over it near the floor" {
  for (height, expected) in [(100, 76), (20, 34)] {
    lap: List<Piece> = [:flat(430, 480, height)]
    expect spots(Landscape([lap, lap]), 0) == [(442, expected)]
  }
}
