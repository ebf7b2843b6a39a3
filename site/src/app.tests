import test_tabs { BrowserTab, css, open_tab, role, wait }

test "the page opens on the first scene" with test_tabs {
  tab = open_tab("/")
  expect tab.is_visible("The First Ravine") and tab.is_visible(role(:img, "The stage"))
}

fn position(tab: BrowserTab) -> Int? { tab.attribute(css(".crank"), "aria-valuenow")?.to_int() }

// Takes the crank's knob through these quarters of a turn, counted clockwise from three o'clock.
fn turn_crank(tab: BrowserTab, quarters: [Int]) {
  middle = tab.bounding_box(css(".crank")).width / 2.0
  for i, quarter in quarters {
    angle = F64(quarter * 90).to_radians()
    tab.point_at(css(".crank"), middle + 30.0 * angle.cos(), middle + 30.0 * angle.sin())
    if i == 0 { tab.pointer_down() }
  }

  tab.pointer_up()
}

test "a turn of the crank is a third of a lap, and it winds backward too" with test_tabs {
  tab = open_tab("/")
  turn_crank(tab, [0, 1, 2, 3, 4])
  expect position(tab) == 160
  turn_crank(tab, [0, -1])
  expect position(tab) == 120
  turn_crank(tab, [0, -1, -2, -3, -4])
  expect position(tab) == 0 and tab.is_disabled("Rewind") and tab.is_visible("Play")
}

test "Play runs the show to its end, and then plays it again from the start" with test_tabs {
  tab = open_tab("/")
  tab.set_frame_rate(5)
  tab.click("Play")
  wait(1s)
  tab.click("Pause")
  paused = position(tab) else 0
  expect 60 <= paused <= 110
  wait(1s)
  expect position(tab) == paused
  tab.click(css(".crank"))
  wait(4s)
  expect tab.attribute(css(".crank"), "aria-valuemax")?.to_int() == position(tab)
  tab.click("Play")
  expect position(tab) == 0 and tab.is_visible("Pause")
}

test "the keys turn the crank, and stop the motor" with test_tabs {
  tab = open_tab("/")
  tab.click("Play")
  tab.press_in(css(".crank"), "right")
  tab.press("right")
  tab.press("left")
  expect position(tab) == 20 and tab.is_visible("Play")
}

test "an empty belt is reported lap by lap, beside the walker's limits" with test_tabs {
  tab = open_tab("/")
  expect tab.texts(css(".verdict")) == ["On lap 1, he falls into the ravine."]
  expect tab.texts(css(".summary")) == ["Falls in", "Not reached", "Not reached"]
  expect tab.texts(css(".limits dd")) == ["35°", "6", "60", "36"]
}

// How dark the light table is at a point of the belt.
fn shade(tab: BrowserTab, x: F64, y: F64) -> Int {
  scale = tab.bounding_box(css("#sheet")).width / 560.0
  color = tab.color_at(css("#sheet"), (x + 40.0) * scale, (285.0 - y) * scale)
  765 - color.r - color.g - color.b
}

test "the laps are stacked on the light table, and a card brings one to the front" with test_tabs {
  tab = open_tab("/")

  // The first ravine is from 170 to 270, and the second from 230 to 330.
  expect shade(tab, 250.0, 75.0) < shade(tab, 315.0, 75.0) < shade(tab, 135.0, 75.0)
  tab.click(css(".lap", showing: "Lap 2"))
  expect shade(tab, 315.0, 75.0) + 25 < shade(tab, 220.0, 75.0)
  tab.click(css(".lap", showing: "Lap 1"))
  expect shade(tab, 315.0, 75.0) > shade(tab, 220.0, 75.0) + 25
  tab.click(css(".lap", showing: "Lap 1"))
  expect tab.count(css(".lap[aria-pressed=true]")) == 0
}
