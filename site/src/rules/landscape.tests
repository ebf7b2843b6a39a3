// Each solid's material, bottom and top in whole units, and whether he can stand on it.
fn solids(land: Landscape, x: Int) -> List<(Material, Int, Int, Bool)> {
  land.solids_at(x)
    .map(solid => (solid.material, solid.bottom / fine, solid.top / fine, solid.is_gentle))
}

test "each piece is solid from its first column to its last, on its own lap alone" {
  land = Landscape([
    [],
    [:flat(10, 20, 90), :doorway(50, 60, 140), :crag(70, 80, 150), :brambles(90, 99, 70)],
  ])
  expect [490, 500].all(x => solids(land, x) == [(:ground, -100, 90, true)])
  expect [530, 540].all(x => solids(land, x) == [(:doorway, 140, 400, true)])
  expect [550, 560].all(x => solids(land, x) == [(:crag, 150, 400, true)])
  expect [570, 579].all(x => solids(land, x) == [(:brambles, 70, 88, false)])
  expect [15, 489, 501, 529, 541, 549, 561, 569, 580, 975].all(x => solids(land, x).is_empty())
}

test "a hill is held to the same slope as ink" {
  land = Landscape([[:hill(0, 100, 50, 120), :hill(200, 300, 121, 50)]])
  expect solids(land, 50) == [(:ground, -100, 85, true)]
  expect solids(land, 201) == [(:ground, -100, 120, false)]
}

test "the ground is the higher side of a cliff, and there's none under a lintel over a ravine" {
  land = Landscape([[:flat(0, 100, 60), :flat(100, 200, 125), :doorway(150, 250, 170)]])
  expect [99, 100, 160].map(x => land.ground_in_units(x) else 0) == [60, 125, 125]
  expect land.ground_in_units(201) is none
}
