import test_tabs { BrowserTab, css, open_tab, wait }
import ../helpers { on_stage, position }

// Takes the crank's knob through these quarters of a turn, counted clockwise from three o'clock.
fn turn_crank(tab: BrowserTab, quarters: [Int]) {
  middle = tab.bounding_box(css(".crank")).width / 2.0
  for i, quarter in quarters {
    angle = F64(quarter * 90).to_radians()
    tab.point_at(css(".crank"), middle + 30.0 * angle.cos(), middle + 30.0 * angle.sin())
    if i == 0 { tab.pointer_down() }
  }

  tab.pointer_up()
}

test "a turn of the crank is a third of a lap, and it winds backward too" with test_tabs {
  tab = open_tab("/")
  turn_crank(tab, [0, 1, 2, 3, 4])
  expect position(tab) == 160
  turn_crank(tab, [0, -1])
  expect position(tab) == 120
  turn_crank(tab, [0, -1, -2, -3, -4])
  expect position(tab) == 0 and tab.is_disabled("Rewind") and tab.is_visible("Play")
}

test "Play runs the show to its end, and then plays it again from the start" with test_tabs {
  tab = open_tab("/")
  tab.set_frame_rate(5)
  tab.click("Play")
  wait(1s)
  tab.click("Pause")
  paused = position(tab) else 0
  expect 60 <= paused <= 110
  wait(1s)
  expect position(tab) == paused
  tab.click(css(".crank"))
  wait(4s)
  expect tab.attribute(css(".crank"), "aria-valuemax")?.to_int() == position(tab)
  tab.click("Play")
  expect position(tab) == 0 and tab.is_visible("Pause")
}

test "the keys turn the crank, and stop the motor" with test_tabs {
  tab = open_tab("/")
  tab.click("Play")
  tab.press_in(css(".crank"), "right")
  tab.press("right")
  tab.press("left")
  expect position(tab) == 20 and tab.is_visible("Play")
}

test "the music stays off once it's turned off" with test_tabs {
  tab = open_tab("/")
  expect tab.attribute("Music", "aria-pressed") == "true"
  tab.click("Music")
  tab.reload()
  expect tab.attribute("Music", "aria-pressed") == "false"
}

fn color_on_stage(tab: BrowserTab, x: F64, y: F64) -> (Int, Int, Int) {
  (across, down) = on_stage(tab, x, y)
  color = tab.color_at(css("#stage"), across, down)
  (color.r, color.g, color.b)
}

fn is_hat(color: (Int, Int, Int)) -> Bool { color.0 < 70 and color.1 < 75 and color.2 < 105 }
fn is_flame(color: (Int, Int, Int)) -> Bool { color.0 > 250 and color.2 < 200 }

test "the walker is shown on the ink, and lights a lantern only as he passes it" with test_tabs {
  // The bridge rises from 100 at x = 170 to 130 at x = 230, and the lantern hangs at (220, 125).
  tab = open_tab("/?show=ravine~170.100.230.130.330.100")

  // He starts behind the tape at the belt's seam, which tints him.
  tab.press_in(css(".crank"), "right")
  expect is_hat(color_on_stage(tab, 2.0, 133.0))
  for _ in 0..9 { tab.press("right") }
  expect is_hat(color_on_stage(tab, 2.0, 148.0)) and not is_hat(color_on_stage(tab, 2.0, 154.0))
  expect not is_flame(color_on_stage(tab, 20.0, 129.0))
  for _ in 0..3 { tab.press("right") }
  expect is_flame(color_on_stage(tab, -40.0, 129.0))
}

test "the land is painted where it's solid" with test_tabs {
  tab = open_tab("/?show=doorway~170.105.260.105.320.130")
  turf = (107, 160, 60)
  beam = (110, 74, 52)
  stone = (203, 191, 174)

  // The first bank is 130 high, and ends at 170.
  expect color_on_stage(tab, 167.0, 127.0) == turf
  expect color_on_stage(tab, 167.0, 133.0) != turf and color_on_stage(tab, 173.0, 127.0) != turf

  // With 600 gone by, the gatehouse is from 40 to 95 ahead of him, and its lintel is at 155.
  tab.focus(css(".crank"))
  for _ in 0..30 { tab.press("right") }
  expect [43.0, 92.0].all(x => color_on_stage(tab, x, 157.0) == beam)
  expect [37.0, 98.0].all(x => color_on_stage(tab, x, 157.0) != beam)
  expect color_on_stage(tab, 64.0, 153.0) != beam and color_on_stage(tab, 64.0, 163.0) == stone
}
