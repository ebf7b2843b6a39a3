import test_tabs { BrowserTab, css, open_blank_tab, open_tab }
import ../helpers {
  crank_to_end, draw, ink, mark_at, on_sheet, on_stage, point_to, position, verdict,
}

with test_tabs

const bridge = [(170.0, 100.0), (330.0, 100.0)]
const home = "He gets home, with 3 of 3 lanterns lit."

test "the journey is rehearsed while a line is still being drawn" {
  tab = open_tab("/")
  point_to(tab, 171.0, 102.0)
  tab.pointer_down()
  point_to(tab, 270.0, 100.0)
  expect verdict(tab) == "On lap 2, he falls into the ravine." and ink(tab) == "Ink 100 of 320"
  expect tab.texts(css(".summary")) == ["Clear", "Falls in", "Not reached"]
  expect mark_at(tab, "#stage", on_stage(tab, 250.0, 100.0)) == :gentle
  point_to(tab, 320.0, 100.0)
  expect verdict(tab) == "On lap 2, he falls into the ravine."
  expect tab.texts(css(".summary")) == ["Clear", "Falls in", "Not reached"]
  point_to(tab, 330.0, 100.0)
  tab.pointer_up()
  expect verdict(tab) == home and ink(tab) == "Ink 160 of 320"
}

test "a stroke shows a belt's length apart everywhere, and is red only where it's steep" {
  tab = open_tab("/")
  draw(tab, [(-30.0, 200.0), (30.0, 200.0)])
  draw(tab, [(100.0, 150.0), (120.0, 210.0)])
  expect [-15.0, 465.0].all(x => mark_at(tab, "#sheet", on_sheet(tab, x, 200.0)) == :gentle)
  expect mark_at(tab, "#sheet", on_sheet(tab, 440.0, 200.0)) == :blank
  expect mark_at(tab, "#sheet", on_sheet(tab, 115.0, 195.0)) == :steep
  expect mark_at(tab, "#stage", on_stage(tab, 115.0, 195.0)) == :steep
  for lap in 1..=3 {
    card = ".lap:nth-child({lap}) canvas"
    scale = tab.bounding_box(css(card)).width / 480.0
    expect [15.0, 465.0].all(x => mark_at(tab, card, (x * scale, 70.0 * scale)) == :gentle)
    expect mark_at(tab, card, (45.0 * scale, 70.0 * scale)) == :blank
  }
}

// How wide the white lettering is on the dark label whose middle is at (x, y), in half units.
fn lettering_width(tab: BrowserTab, x: F64, y: F64) -> Int {
  (across, down) = on_sheet(tab, x, y)
  unit = on_sheet(tab, x + 1.0, y).0 - across
  is_lettered = List.filled_by(41, i => [-2.0, 0.0, 2.0].any(dy => {
    tab.color_at(css("#sheet"), across + F64(i - 20) / 2.0 * unit, down + dy * unit).r > 140
  }))

  (is_lettered.find_last_where(it => it) else 0) - (is_lettered.find_where(it => it) else 0)
}

test "the labels of a 4° line and a 34° one are painted with one figure and with two" {
  set_time_limit(2m)
  tab = open_tab("/?show=cliff~40.200.130.206~160.60.250.119")
  tab.resize(1440, 900, pixel_ratio: 2.0)
  tab.click("Lights up")
  (short, long) = (lettering_width(tab, 85.0, 190.0), lettering_width(tab, 205.0, 77.0))

  // Fonts differ, but a degree sign is narrower than a figure.
  figure = long - short
  expect figure < short < 2 * figure
}

test "the line that stops him on a late lap is painted right in front of him" {
  // This upright is over his hat until the hill on lap 3 lifts him into it, 1,060 along.
  tab = open_tab("/?show=ravine~170.100.330.100~100.150.100.210")
  crank_to_end(tab)
  tab.click("Lights up")
  expect verdict(tab) == "On lap 3, he stops at a line steeper than 35°."
  expect [-3.0, 1.0, 5.0].map(x => mark_at(tab, "#stage", on_stage(tab, x, 195.0)))
    == [:blank, :steep, :blank]
  expect [145.0, 152.0, 208.0, 215.0].map(y => mark_at(tab, "#stage", on_stage(tab, 1.0, y)))
    == [:blank, :steep, :steep, :blank]
}

test "a line shows at both sides of the stage at once, a belt's length apart" {
  tab = open_tab("/?show=ravine~315.110.315.140")
  expect [-165.0, 315.0].all(x => mark_at(tab, "#stage", on_stage(tab, x, 120.0)) == :steep)
}

test "moving a later copy on the stage moves the stroke on every lap" {
  tab = open_tab("/")
  draw(tab, bridge)
  tab.focus(css(".crank"))
  for _ in 0..30 { tab.press("right") }
  tab.click("Move")

  // With 600 gone by, the second lap's copy runs from 50 to 210 ahead of the walker.
  (from, to) = (on_stage(tab, 130.0, 100.0), on_stage(tab, 130.0, 160.0))
  expect mark_at(tab, "#stage", from) == :gentle
  tab.point_at(css("#stage"), from.0, from.1)
  tab.pointer_down()
  tab.point_at(css("#stage"), to.0, to.1)
  tab.pointer_up()
  expect mark_at(tab, "#sheet", on_sheet(tab, 200.0, 160.0)) == :gentle
  expect mark_at(tab, "#sheet", on_sheet(tab, 200.0, 100.0)) == :blank
  expect verdict(tab) == "On lap 1, he falls into the ravine."
  expect 170 < (position(tab) else 0) < 230
}

test "a brushed bridge is smoothed, and can then be bent" {
  tab = open_tab("/")
  tab.click("Brush")
  draw(tab, [(170.0, 100.0), (210.0, 102.0), (260.0, 98.0), (300.0, 101.0), (330.0, 100.0)])
  expect ink(tab) == "Ink 160 of 320"
  tab.click("Bend")
  draw(tab, [(250.0, 100.0), (250.0, 160.0)])
  expect ink(tab) == "Ink 200 of 320"
  expect verdict(tab) == "On lap 1, he stops at a line steeper than 35°."
}

test "the pen runs dry, and says so" {
  tab = open_tab("/")
  point_to(tab, 10.0, 200.0)
  tab.pointer_down()
  point_to(tab, 470.0, 200.0)
  expect ink(tab) == "Out of ink"
  tab.pointer_up()
  expect ink(tab) == "Ink 320 of 320"
}

test "erasing and wiping can be undone, and a stray click isn't a step" {
  tab = open_tab("/")
  draw(tab, [(50.0, 200.0)])
  expect tab.is_disabled("Undo") and tab.is_disabled("Wipe the belt")
  draw(tab, bridge)
  draw(tab, [(50.0, 200.0), (90.0, 200.0)])
  tab.click("Erase")
  draw(tab, [(250.0, 103.0)])
  expect ink(tab) == "Ink 40 of 320"
  tab.click("Wipe the belt")
  expect ink(tab) == "Ink 0 of 320"
  tab.click("Undo")
  tab.click("Undo")
  expect ink(tab) == "Ink 200 of 320" and verdict(tab) == home
  tab.click("Redo")
  expect ink(tab) == "Ink 40 of 320"
}

test "a click just past the end of a very long line erases it" {
  tab = open_tab("/?show=home~5.200.480.250")
  tab.resize(1440, 900)
  tab.click("Keep this ink")
  tab.click("Erase")
  expect ink(tab) == "Ink 478 of 600"
  draw(tab, [(484.0, 250.0)])
  expect ink(tab) == "Ink 0 of 600"
}

test "drawing stops the show, and the right button does nothing" {
  tab = open_tab("/")
  tab.click("Play")
  point_to(tab, 170.0, 100.0)
  tab.pointer_down()
  expect tab.is_visible("Play")
  point_to(tab, 330.0, 100.0)
  tab.pointer_up()
  tab.click("Erase")
  point_to(tab, 250.0, 100.0)
  tab.right_click(css("#sheet"))
  expect ink(tab) == "Ink 160 of 320"
  draw(tab, [(250.0, 100.0)])
  expect ink(tab) == "Ink 0 of 320"
}

test "a second finger is ignored, and an interrupted touch leaves no ink" {
  tab = open_blank_tab()
  tab.add_touch_screen()
  tab.visit("/")
  (from, to, elsewhere) =
    (on_sheet(tab, 170.0, 100.0), on_sheet(tab, 330.0, 100.0), on_sheet(tab, 50.0, 200.0))
  tab.finger_down(css("#sheet"), from.0, from.1)
  tab.finger_move(css("#sheet"), to.0, to.1)
  tab.finger_down(css("#sheet"), elsewhere.0, elsewhere.1, finger: 2)
  tab.finger_move(css("#sheet"), elsewhere.0 + 50.0, elsewhere.1, finger: 2)
  tab.finger_up(finger: 2)
  expect ink(tab) == "Ink 160 of 320" and tab.is_disabled("Undo")
  tab.cancel_touch()
  expect ink(tab) == "Ink 0 of 320"
}
