// Digging ravines, and laying ground over other ground.
import test_tabs { BrowserTab, css, open_blank_tab, open_tab, role }
import ../helpers {
  copy_one_of_eight, dig, draw, ink, new_scene, on_sheet, pieces, place, point_to, refusal, reshape,
  rule, shade, turn_to_lap, verdict,
}

with test_tabs

fn ink_stroke(tab: BrowserTab, points: List<(Int, Int)>) {
  tab.click("Ink")
  rule(tab, [points])
  tab.click("Land")
}

test "a hill is laid on a new lap in one drag, and one Undo takes it all back" {
  set_time_limit(2m)
  tab = open_tab("/")
  new_scene(tab)
  turn_to_lap(tab, 2)
  tab.click(role(:button, "Hill"))
  draw(tab, [(200.0, 100.0), (260.0, 130.0)])
  hill = "Hill 200–260 at 100 to 130"
  expect pieces(tab) == ["Ground 0–200 at 100", "Ground 260–480 at 100", hill]
  place(tab, "Ground", [("From", 260), ("To", 320), ("Height", 130)])
  expect pieces(tab)
    == ["Ground 0–200 at 100", "Ground 320–480 at 100", hill, "Ground 260–320 at 130"]
  expect verdict(tab) == "He gets home."

  place(tab, "Ground", [("From", 203), ("To", 300), ("Height", 130)])
  expect refusal(tab) == "That would leave a piece of ground less than 6 wide."
  for _ in 0..2 { tab.click("Undo") }
  expect pieces(tab) == ["Ground 0–480 at 100"] and tab.is_disabled("Undo")
}

test "the land and the verdict follow a ravine's drag, and Escape drops it" {
  set_time_limit(2m)
  tab = open_tab("/")
  new_scene(tab)
  tab.click("Ravine")
  whole = shade(tab, 140.0, 70.0)
  card = css(".lap:first-child canvas")
  scale = tab.bounding_box(card).width / 480.0
  point_to(tab, 100.0, 100.0)
  tab.pointer_down()
  point_to(tab, 180.0, 100.0)
  expect verdict(tab) == "On lap 1, he falls into the ravine." and tab.is_disabled("Undo")
  expect tab.color_at(card, 140.0 * scale, 210.0 * scale).g > 200
  tab.press("escape")
  tab.pointer_up()
  expect pieces(tab) == ["Ground 0–480 at 100"] and tab.is_disabled("Undo")
  expect verdict(tab) == "He gets home." and shade(tab, 140.0, 70.0) == whole
  expect tab.color_at(card, 140.0 * scale, 210.0 * scale).g < 150

  draw(tab, [(100.0, 100.0), (180.0, 100.0)])
  expect pieces(tab) == ["Ground 0–100 at 100", "Ground 180–480 at 100"]
  reshape(tab, "Ground 0–100 at 100", "To", 181)
  expect refusal(tab) == "Pieces of ground may touch, but not overlap."
}

test "a drag is marked in its lap's color, or in red while letting go would be refused" {
  set_time_limit(2m)
  tab = open_tab("/")
  new_scene(tab)
  tab.click("Ravine")
  (x, y) = on_sheet(tab, 350.0, 200.0)
  bare = tab.color_at(css("#sheet"), x, y)
  point_to(tab, 300.0, 150.0)
  tab.pointer_down()
  point_to(tab, 400.0, 150.0)
  allowed = tab.color_at(css("#sheet"), x, y)
  expect allowed.r < 240 and allowed.g > 235  // A faint green over the paper is (237, 238, 215).
  point_to(tab, 460.0, 150.0)
  point_to(tab, 500.0, 150.0)
  refused = tab.color_at(css("#sheet"), x, y)
  expect refused.r > 245 and refused.g < 232  // A faint red is (251, 230, 211).
  expect verdict(tab) == "He gets home."
  tab.pointer_up()
  expect refusal(tab) == "A ravine has to lie from 0 to 480 along."
  draw(tab, [(200.0, 100.0)])
  expect refusal(tab) == "A ravine has to be at least 6 wide." and tab.is_disabled("Undo")
  expect tab.color_at(css("#sheet"), x, y) == bare
}

test "a finger digs a ravine" {
  set_time_limit(2m)
  tab = open_blank_tab()
  tab.add_touch_screen()
  tab.visit("/")
  new_scene(tab)
  tab.click("Ravine")
  (from, to) = (on_sheet(tab, 180.0, 10.0), on_sheet(tab, 100.0, 250.0))
  tab.finger_down(css("#sheet"), from.0, from.1)
  tab.finger_move(css("#sheet"), to.0, to.1)
  tab.finger_up()
  expect pieces(tab) == ["Ground 0–100 at 100", "Ground 180–480 at 100"]
}

test "the keyboard's nib digs a ravine, to the unit" {
  set_time_limit(2m)
  tab = open_tab("/")
  new_scene(tab)
  tab.press_in("Ravine", "enter")
  tab.focus(css("#sheet"))
  for key in ["enter", "left", "shift+left", "enter"] { tab.press(key) }
  expect pieces(tab) == ["Ground 0–229 at 100", "Ground 240–480 at 100"]
  for key in ["enter", "left", "escape", "enter"] { tab.press(key) }
  expect pieces(tab) == ["Ground 0–229 at 100", "Ground 240–480 at 100"]
}

test "two ravines make a scene that can be sent, and one that's refused adds nothing to Undo" {
  set_time_limit(3m)
  tab = open_tab("/")
  new_scene(tab)
  dig(tab, 100, 180)
  first_dug: List<Text> = ["Ground 0–100 at 100", "Ground 180–480 at 100"]
  expect pieces(tab) == first_dug and verdict(tab) == "On lap 1, he falls into the ravine."
  turn_to_lap(tab, 2)
  draw(tab, [(223.0, 200.0), (150.0, 200.0)])
  expect pieces(tab) == ["Ground 0–150 at 100", "Ground 223–480 at 100"]
  ink_stroke(tab, [(100, 100), (223, 100)])
  expect verdict(tab) == "He gets home." and tab.is_enabled("Send as a puzzle")

  turn_to_lap(tab, 1)
  dig(tab, 160, 220)
  widened: List<Text> = ["Ground 0–100 at 100", "Ground 220–480 at 100"]
  expect pieces(tab) == widened
  for (from, to, reason) in [
    (100, 220, "There's no ground there to dig."),
    (300, 305, "A ravine has to be at least 6 wide."),
    (300, 481, "A ravine has to lie from 0 to 480 along."),
  ] {
    dig(tab, from, to)
    expect tab.texts(css(".pieces .refusal")) == [reason] and pieces(tab) == widened
  }

  tab.click("Undo")
  expect pieces(tab) == first_dug and ink(tab) == "Ink 123 of 600"
  tab.click("Redo")
  place(tab, "Ground", [("From", 80), ("To", 240), ("Height", 95)])
  expect pieces(tab) == ["Ground 0–80 at 100", "Ground 240–480 at 100", "Ground 80–240 at 95"]
}

test "a ravine through a hill leaves both its ends, whichever way its figures are typed" {
  set_time_limit(2m)
  tab = open_tab("/")
  new_scene(tab)
  for (top, from, to, near, far) in [(170, 115, 155, 110, 139), (30, 155, 115, 90, 61)] {
    place(tab, "Hill", [("From", 100), ("To", 200), ("Left height", 100), ("Right height", top)])
    dig(tab, from, to)
    expect pieces(tab) == [
      "Ground 0–100 at 100",
      "Ground 200–480 at 100",
      "Hill 100–115 at 100 to {near}",
      "Hill 155–200 at {far} to {top}",
    ]
  }
}

test "a ravine through three pieces is one step of Undo, and outlasts a reload" {
  set_time_limit(2m)
  tab = open_tab("/")
  copy_one_of_eight(tab, "1. The First Ravine")
  ink_stroke(tab, [(170, 100), (330, 100)])
  turn_to_lap(tab, 3)
  whole = pieces(tab)
  dig(tab, 100, 350)
  dug: List<Text> = [
    "Ground 0–60 at 100", "Hill 60–100 at 100 to 117", "Hill 350–390 at 129 to 115",
    "Ground 390–480 at 115", "Lantern 235 at 165",
  ]

  expect pieces(tab) == dug and verdict(tab) == "On lap 3, he falls into the ravine."
  tab.click("Undo")
  expect pieces(tab) == whole and whole.size == 6
  expect verdict(tab) == "He gets home, with 3 of 3 lanterns lit."
  tab.click("Redo")
  expect pieces(tab) == dug
  tab.reload()
  tab.click("Land")
  turn_to_lap(tab, 3)
  expect pieces(tab) == dug and ink(tab) == "Ink 160 of 600"
}

test "brambles, a lantern and the ink stay over a ravine that's dug beneath them" {
  set_time_limit(2m)
  tab = open_tab("/")
  copy_one_of_eight(tab, "4. What Goes Up")
  ink_stroke(tab, [(160, 60), (255, 125), (330, 103)])
  turn_to_lap(tab, 2)
  dig(tab, 250, 320)
  expect pieces(tab) == [
    "Ground 0–50 at 125", "Ground 50–250 at 80", "Ground 320–480 at 80",
    "Brambles 262–330 at 80", "Lantern 310 at 145",
  ]
  expect ink(tab) == "Ink 195 of 600" and verdict(tab) == "He gets home, with 3 of 3 lanterns lit."
}

test "another tab's dig drops the ravine in hand, and isn't overwritten by it" {
  set_time_limit(2m)
  first = open_tab("/")
  new_scene(first)
  second = open_tab("/")
  second.click("Land")
  first.click("Ravine")
  point_to(first, 100.0, 100.0)
  first.pointer_down()
  point_to(first, 180.0, 100.0)
  dig(second, 300, 350)
  first.pointer_up()
  for tab in [first, second] {
    expect pieces(tab) == ["Ground 0–300 at 100", "Ground 350–480 at 100"]
  }
}

test "the eight tools are wide enough for a finger, and don't push Undo off its row" {
  set_time_limit(2m)
  tab = open_tab("/")
  new_scene(tab)
  for width in [320, 1366, 1410] {
    tab.resize(width, 1600)
    expect tab.bounding_box(role(:button, "Hill")).width >= 24.0
    expect (tab.bounding_box("Undo").y - tab.bounding_box("Land").y).abs() < 10.0
  }
}
