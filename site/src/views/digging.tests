// Digging ravines, and laying ground over other ground.
import test_tabs { css, open_blank_tab, open_tab, role }
import ../helpers {
  draw, new_scene, on_sheet, pieces, place, point_to, refusal, reshape, shade, turn_to_lap, verdict,
}

with test_tabs

test "a hill is laid on a new lap in one drag, and one Undo takes it all back" {
  set_time_limit(2m)
  tab = open_tab("/")
  new_scene(tab)
  turn_to_lap(tab, 2)
  tab.click(role(:button, "Hill"))
  draw(tab, [(200.0, 100.0), (260.0, 130.0)])
  hill = "Hill 200–260 at 100 to 130"
  expect pieces(tab) == ["Ground 0–200 at 100", "Ground 260–480 at 100", hill]
  place(tab, "Ground", [("From", 260), ("To", 320), ("Height", 130)])
  expect pieces(tab)
    == ["Ground 0–200 at 100", "Ground 320–480 at 100", hill, "Ground 260–320 at 130"]
  expect verdict(tab) == "He gets home."

  place(tab, "Ground", [("From", 203), ("To", 300), ("Height", 130)])
  expect refusal(tab) == "That would leave a piece of ground less than 6 wide."
  for _ in 0..2 { tab.click("Undo") }
  expect pieces(tab) == ["Ground 0–480 at 100"] and tab.is_disabled("Undo")
}

test "the land and the verdict follow a ravine's drag, and Escape drops it" {
  set_time_limit(2m)
  tab = open_tab("/")
  new_scene(tab)
  tab.click("Ravine")
  whole = shade(tab, 140.0, 70.0)
  card = css(".lap:first-child canvas")
  scale = tab.bounding_box(card).width / 480.0
  point_to(tab, 100.0, 100.0)
  tab.pointer_down()
  point_to(tab, 180.0, 100.0)
  expect verdict(tab) == "On lap 1, he falls into the ravine." and tab.is_disabled("Undo")
  expect tab.color_at(card, 140.0 * scale, 210.0 * scale).g > 200
  tab.press("escape")
  tab.pointer_up()
  expect pieces(tab) == ["Ground 0–480 at 100"] and tab.is_disabled("Undo")
  expect verdict(tab) == "He gets home." and shade(tab, 140.0, 70.0) == whole
  expect tab.color_at(card, 140.0 * scale, 210.0 * scale).g < 150

  draw(tab, [(100.0, 100.0), (180.0, 100.0)])
  expect pieces(tab) == ["Ground 0–100 at 100", "Ground 180–480 at 100"]
  reshape(tab, "Ground 0–100 at 100", "To", 181)
  expect refusal(tab) == "Pieces of ground may touch, but not overlap."
}

test "a drag is marked in its lap's color, or in red while letting go would be refused" {
  set_time_limit(2m)
  tab = open_tab("/")
  new_scene(tab)
  tab.click("Ravine")
  (x, y) = on_sheet(tab, 350.0, 200.0)
  bare = tab.color_at(css("#sheet"), x, y)
  point_to(tab, 300.0, 150.0)
  tab.pointer_down()
  point_to(tab, 400.0, 150.0)
  allowed = tab.color_at(css("#sheet"), x, y)
  expect allowed.r < 240 and allowed.g > 235  // A faint green over the paper is (237, 238, 215).
  point_to(tab, 460.0, 150.0)
  point_to(tab, 500.0, 150.0)
  refused = tab.color_at(css("#sheet"), x, y)
  expect refused.r > 245 and refused.g < 232  // A faint red is (251, 230, 211).
  expect verdict(tab) == "He gets home."
  tab.pointer_up()
  expect refusal(tab) == "A ravine has to lie from 0 to 480 along."
  draw(tab, [(200.0, 100.0)])
  expect refusal(tab) == "A ravine has to be at least 6 wide." and tab.is_disabled("Undo")
  expect tab.color_at(css("#sheet"), x, y) == bare
}

test "a finger digs a ravine" {
  set_time_limit(2m)
  tab = open_blank_tab()
  tab.add_touch_screen()
  tab.visit("/")
  new_scene(tab)
  tab.click("Ravine")
  (from, to) = (on_sheet(tab, 180.0, 10.0), on_sheet(tab, 100.0, 250.0))
  tab.finger_down(css("#sheet"), from.0, from.1)
  tab.finger_move(css("#sheet"), to.0, to.1)
  tab.finger_up()
  expect pieces(tab) == ["Ground 0–100 at 100", "Ground 180–480 at 100"]
}

test "the keyboard's nib digs a ravine, to the unit" {
  set_time_limit(2m)
  tab = open_tab("/")
  new_scene(tab)
  tab.press_in("Ravine", "enter")
  tab.focus(css("#sheet"))
  for key in ["enter", "left", "shift+left", "enter"] { tab.press(key) }
  expect pieces(tab) == ["Ground 0–229 at 100", "Ground 240–480 at 100"]
  for key in ["enter", "left", "escape", "enter"] { tab.press(key) }
  expect pieces(tab) == ["Ground 0–229 at 100", "Ground 240–480 at 100"]
}
