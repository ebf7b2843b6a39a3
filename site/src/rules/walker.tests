const standing = Walker { feet: 10_000 }

fn slope(top: Int) -> Solid { Solid { bottom: top, top, is_gentle: true, material: :ink } }

fn wall(bottom: Int, top: Int) -> Solid { Solid { bottom, top, is_gentle: false, material: :ink } }

fn steep(behind: Int, top: Int) -> Solid { Solid { ..wall(top, top), behind } }

test "7 in 10 is gentle, uphill or down, and anything more is steep" {
  expect is_gentle(7, 10) and is_gentle(-7, 10) and is_gentle(7, -10) and is_gentle(0, 1)
  expect not is_gentle(71, 100) and not is_gentle(-71, 100) and not is_gentle(5, 0)
}

test "he takes the highest footing that is within a step" {
  expect stride(standing, [slope(10_000), slope(10_600), slope(10_300)])
    == :on(Walker { feet: 10_600 })
}

test "a ledge that is just over a step high stops him" {
  expect stride(standing, [slope(10_000), slope(10_601)]) == :stopped(:blocked(slope(10_601)))
}

test "he passes under a line that just clears his hat" {
  expect stride(standing, [slope(10_000), slope(13_600)]) == :on(standing)
  expect stride(standing, [slope(10_000), slope(13_599)]) == :stopped(:blocked(slope(13_599)))
}

test "he stays on the steepest gentle slope going down" {
  expect stride(standing, [slope(9930)]) == :on(Walker { feet: 9930 })
}

test "a steep line stops him, whether it goes up or down" {
  up = steep(10_000, 10_080)
  down = steep(10_000, each(9920, 9900, 5000))
  expect stride(standing, [slope(10_000), up]) == :stopped(:blocked(up))
  expect stride(standing, [down]) == :stopped(:blocked(down))
}

test "a steep line that is buried doesn't trouble him" {
  expect stride(standing, [slope(10_000), wall(5000, 10_000)]) == :on(standing)
}

test "a gentle surface carries him over a steep way down, if it's in reach and above it" {
  down = steep(10_000, 9800)
  expect stride(standing, [down, slope(9900)]) == :on(Walker { feet: 9900 })
  expect stride(standing, [down, slope(9899)]) == :stopped(:blocked(down))
  expect stride(standing, [steep(10_000, 9920), slope(9900)]) is :stopped(:blocked(_))
}

test "a steep line stops him if it goes from over his hat to under his feet in one stride, or back" {
  across = each(steep(13_600, 10_000), steep(10_000, 13_600))
  expect stride(standing, [slope(10_000), across]) == :stopped(:blocked(across))
}

test "he drops off an end, faster and faster" {
  expect stride(standing, []) == :on(Walker { feet: 9900, fallen: 100 })
  expect stride(Walker { feet: 7600, fallen: 2400 }, []) == :on(Walker { feet: 7300, fallen: 2700 })
}

test "he walks away from a drop of exactly the limit, and crumples after a longer one" {
  falling = Walker { feet: 4200, fallen: 5800 }
  expect stride(falling, [slope(4000)]) == :on(Walker { feet: 4000 })
  expect stride(falling, [slope(3999)]) == :stopped(:crumpled(3999, 6001))
}

test "with nothing below, he is lost" {
  expect stride(Walker { feet: -3500, fallen: 9000 }, []) == :stopped(:lost)
}

test "he drops past what is far below him or overhead" {
  column = [slope(2000), wall(0, 9900), slope(13_500), wall(20_000, 21_000)]
  expect stride(standing, column) == :on(Walker { feet: 9900, fallen: 100 })
}

test "what stops him is blamed, and not what he could step onto or pass under" {
  column = [slope(20_000), slope(10_300), wall(13_800, 15_000)]
  expect stride(standing, column) == :stopped(:blocked(wall(13_800, 15_000)))
}

test "even at his fastest he can't drop through a steep line" {
  plunging = Walker { feet: 10_000, fallen: 25_000 }
  expect stride(plunging, []) == :on(Walker { feet: 8900, fallen: 26_100 })
  for met in [wall(9950, 9990), steep(9990, 9910), steep(9910, 9990)] {
    expect stride(plunging, [met]) == :stopped(:blocked(met))
  }

  expect stride(plunging, [steep(10_000, 8900)]) == stride(plunging, [])
}
