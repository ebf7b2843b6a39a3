import test_tabs { css, open_blank_tab, open_tab, role }
import ../helpers {
  bad_title, build_two_gaps, copy_shelved, crank_to_end, draw, enter_title, ink, new_scene,
  on_sheet, on_stage, pieces, place, point_to, position, refusal, reshape, turn_to_lap, verdict,
}

with test_tabs

test "a scene is built from typed figures, and outlasts a reload" {
  set_time_limit(2m)
  tab = open_tab("/")
  build_two_gaps(tab)
  expect verdict(tab) == "On lap 1, he falls into the ravine."
  tab.type(css("select"), "night")
  tab.reload()
  tab.click("Land")
  expect tab.texts(css("h2")) == ["Two Gaps"] and tab.value(css("select")) == "night"
  expect pieces(tab) == ["Ground 0–100 at 100", "Ground 180–480 at 100"]
  turn_to_lap(tab, 2)
  expect pieces(tab) == ["Ground 0–150 at 100", "Ground 223–480 at 100", "Lantern 200 at 125"]
}

test "each kind of piece can be placed and removed" {
  set_time_limit(2m)
  tab = open_tab("/")
  new_scene(tab)
  turn_to_lap(tab, 2)
  tab.click("Ground 0–480 at 100")
  tab.click("Remove")
  expect pieces(tab) == [] and verdict(tab) == "On lap 2, he falls into the ravine."
  place(tab, "Hill", [("From", 0), ("To", 480), ("Left height", 100), ("Right height", 110)])
  for (kind, height, figure, words) in [
    ("Gatehouse", "Lintel", 130, "he is too high for the doorway"),
    ("Crag", "Underside", 130, "he is too high for the tunnel"),
    ("Brambles", "Roots", 100, "he meets the brambles"),
  ] {
    place(tab, kind, [("From", 30), ("To", 36), (height, figure)])
    expect pieces(tab) == ["Hill 0–480 at 100 to 110", "{kind} 30–36 at {figure}"]
    expect verdict(tab) == "On lap 2, {words}."
    tab.press("delete")
  }

  expect verdict(tab) == "He gets home."
}

test "an edit that would break a limit changes nothing, and says why" {
  set_time_limit(4m)
  tab = open_tab("/")
  build_two_gaps(tab)
  for x in 1..=9 { place(tab, "Lantern", [("Along", x), ("Height", 200)]) }
  saved = tab.stored(:local, "shelf")

  place(tab, "Lantern", [("Along", 10), ("Height", 200)])
  expect refusal(tab) == "A lap holds 12 pieces at most."
  turn_to_lap(tab, 1)
  reshape(tab, "Ground 0–100 at 100", "To", 181)
  expect refusal(tab) == "Pieces of ground may touch, but not overlap."
  expect tab.value("To") == "100"
  reshape(tab, "Ground 0–100 at 100", "From", 10)
  expect refusal(tab) == "He needs ground where he starts, at 0 of lap 1."
  place(tab, "Lantern", [("Along", 200), ("Height", 231)])
  expect refusal(tab) == "A piece's heights have to be from 20 to 230."
  place(tab, "Brambles", [("From", 200), ("To", 205)])
  expect refusal(tab) == "A piece has to be at least 6 wide."
  place(tab, "Crag", [("From", 400), ("To", 481)])
  expect refusal(tab) == "A piece has to lie from 0 to 480 along."
  turn_to_lap(tab, 3)
  reshape(tab, "Ground 0–480 at 100", "To", 470)
  expect refusal(tab)
    == "His cottage needs ground of one level height, from 430 to 480 of the last lap."
  enter_title(tab, "x".repeat(41))
  expect refusal(tab) == bad_title and tab.value("Title") == "Two Gaps"
  expect tab.stored(:local, "shelf") == saved

  turn_to_lap(tab, 1)
  reshape(tab, "Ground 0–100 at 100", "To", 180)
  expect verdict(tab) == "On lap 2, he falls into the ravine." and refusal(tab) == ""
}

test "a fourth lap is level at 100, and he's home at 430 of it, but there's no sixth" {
  set_time_limit(2m)
  tab = open_tab("/")
  new_scene(tab)
  tab.click("Add a lap")
  turn_to_lap(tab, 4)
  expect pieces(tab) == ["Ground 0–480 at 100"]

  // The ending takes 110 more of the crank.
  crank_to_end(tab)
  expect position(tab) == 3 * 480 + 430 + 110
  for _ in 0..2 { tab.click("Add a lap") }
  expect refusal(tab) == "A scene has 5 laps at most." and tab.count(css(".lap")) == 5

  // Taking away the lap in front brings the first there.
  for _ in 0..4 { tab.click("Remove the last lap") }
  expect refusal(tab) == "A scene needs at least 2 laps." and tab.count(css(".lap")) == 2
  expect tab.texts(css(".lap-picker [aria-pressed=true]")) == ["Lap 1"]
    and position(tab) == 480 + 430
}

test "Undo goes back through land and ink in the order that they were changed" {
  set_time_limit(2m)
  tab = open_tab("/")
  build_two_gaps(tab)
  tab.click("Ink")
  draw(tab, [(100.0, 100.0), (223.0, 100.0)])
  tab.click("Land")
  reshape(tab, "Lantern 200 at 125", "Height", 143)
  expect verdict(tab) == "He gets home, with 0 of 1 lanterns lit."
  expect tab.texts(css(".summary")) == ["Clear", "Misses a lantern", "Clear"]

  tab.click("Undo")
  expect pieces(tab).last() == "Lantern 200 at 125" and ink(tab) == "Ink 123 of 600"
  tab.click("Undo")
  expect pieces(tab).size == 3 and ink(tab) == "Ink 0 of 600"
  tab.click("Undo")
  expect pieces(tab).size == 2
  for _ in 0..3 { tab.click("Redo") }
  expect pieces(tab).last() == "Lantern 200 at 143" and ink(tab) == "Ink 123 of 600"
}

test "a title and a backdrop are each a step of Undo" {
  tab = open_tab("/")
  new_scene(tab)
  enter_title(tab, "Gap")
  tab.type(css("select"), "night")
  expect tab.value(css("select")) == "night"
  tab.click("Undo")
  expect tab.texts(css("h2")) == ["Gap"] and tab.value(css("select")) == "morning"
  tab.click("Undo")
  expect tab.texts(css("h2")) == ["Untitled"] and tab.is_disabled("Undo")
  tab.click("Redo")
  tab.reload()
  expect tab.texts(css("h2")) == ["Gap"] and tab.value(css("select")) == "morning"
}

test "changing a copy's land leaves the scene that it was copied from as it was" {
  set_time_limit(2m)
  tab = open_tab("/")
  build_two_gaps(tab)
  copy_shelved(tab, "Two Gaps")
  reshape(tab, "Ground 0–100 at 100", "To", 180)
  tab.click("Back to the shelf")
  tab.click(css(".shelf li:first-child .poster"))
  expect pieces(tab) == ["Ground 0–100 at 100", "Ground 180–480 at 100"] and tab.is_disabled("Undo")
}

test "another tab's change to the land is shown, and isn't undone or overwritten from here" {
  set_time_limit(2m)
  first = open_tab("/")
  new_scene(first)
  before = first.stored(:local, "shelf") else ""
  first.click("Add a lap")
  second = open_tab("/")
  second.click("Add a lap")
  expect first.count(css(".lap")) == 5 and first.is_disabled("Undo")

  // A tab that slept through a change drops its next edit.
  second.store(:local, "shelf", before, is_heard: false)
  second.click("Remove the last lap")
  expect second.count(css(".lap")) == 3 and second.is_disabled("Undo")
}

test "a mouse resizes, places and moves pieces, and the verdict follows it before it lets go" {
  set_time_limit(2m)
  tab = open_tab("/")
  new_scene(tab)
  point_to(tab, 480.0, 100.0)
  tab.pointer_down()
  point_to(tab, 100.0, 100.0)
  expect verdict(tab) == "On lap 1, he falls into the ravine." and tab.is_disabled("Undo")
  expect tab.texts(css(".summary")) == ["Falls in", "Not reached", "Not reached"]
  tab.pointer_up()
  tab.click(role(:button, "Ground"))
  draw(tab, [(482.0, 102.0), (180.0, 90.0)])
  tab.click(role(:button, "Lantern"))
  draw(tab, [(200.0, 150.0)])
  draw(tab, [(200.0, 150.0), (240.0, 125.0)])
  expect pieces(tab) == ["Ground 0–100 at 100", "Ground 180–480 at 100", "Lantern 240 at 125"]
  expect tab.value("Along") == "240" and ink(tab) == "Ink 0 of 600"

  // A drag that ends on other ground, or that Escape drops, changes nothing.
  draw(tab, [(100.0, 100.0), (150.0, 100.0), (200.0, 100.0)])
  expect refusal(tab) == "Pieces of ground may touch, but not overlap."
  point_to(tab, 100.0, 100.0)
  tab.pointer_down()
  point_to(tab, 180.0, 100.0)
  expect verdict(tab).starts_with("He gets home")
  tab.press("escape")
  tab.pointer_up()
  tab.click("Undo")
  expect pieces(tab) == ["Ground 0–100 at 100", "Ground 180–480 at 100", "Lantern 200 at 150"]
}

test "a finger shapes the land too" {
  set_time_limit(2m)
  tab = open_blank_tab()
  tab.add_touch_screen()
  tab.visit("/")
  new_scene(tab)
  turn_to_lap(tab, 2)
  (from, to) = (on_sheet(tab, 240.0, 60.0), on_sheet(tab, 243.0, 100.0))
  tab.finger_down(css("#sheet"), from.0, from.1)
  tab.finger_move(css("#sheet"), to.0, to.1)
  tab.finger_up()
  expect pieces(tab) == ["Ground 0–480 at 140"]
    and verdict(tab) == "On lap 1, he runs into a cliff."
}

test "the keyboard's nib shapes the land to the unit" {
  set_time_limit(2m)
  tab = open_tab("/")
  new_scene(tab)
  tab.click(role(:button, "Gatehouse"))
  tab.focus(css("#sheet"))
  for key in ["down", "enter", "right", "right", "enter"] { tab.press(key) }
  expect pieces(tab).last() == "Gatehouse 240–260 at 140"
  for key in ["enter", "shift+right", "enter"] { tab.press(key) }
  expect pieces(tab).last() == "Gatehouse 240–261 at 140"
  for key in ["l", "enter", "right", "enter"] { tab.press(key) }
  expect ink(tab) == "Ink 10 of 600"
}

test "the stage and the cards are painted again when the land or the backdrop changes" {
  set_time_limit(2m)
  tab = open_tab("/")
  new_scene(tab)
  card = css(".lap:first-child canvas")
  scale = tab.bounding_box(card).width / 480.0
  (across, down) = on_stage(tab, 200.0, 97.0)
  expect tab.color_at(card, 200.0 * scale, 210.0 * scale).g < 150
  expect tab.color_at(css("#stage"), across, down).g == 148
  tab.type(css("select"), "noon")
  expect tab.color_at(css("#stage"), across, down).g == 160
  reshape(tab, "Ground 0–480 at 100", "To", 100)
  expect tab.color_at(card, 200.0 * scale, 210.0 * scale).g > 200
  expect tab.color_at(css("#stage"), across, down).g != 160
}

test "the narrowest brambles, and a lantern at the very end of the last lap, can be seen" {
  set_time_limit(2m)
  tab = open_tab("/")
  new_scene(tab)
  turn_to_lap(tab, 3)
  place(tab, "Lantern", [("Along", 480), ("Height", 200)])
  (x, y) = on_sheet(tab, 471.5, 200.0)
  expect tab.color_at(css("#sheet"), x, y).b < 60

  turn_to_lap(tab, 1)
  (across, down) = on_stage(tab, 209.0, 101.5)  // This is between two tufts of grass.
  expect tab.color_at(css("#stage"), across, down).g > 100
  place(tab, "Brambles", [("From", 206), ("To", 212)])
  expect tab.color_at(css("#stage"), across, down).g < 50  // It's 35, less the ground's shadow.
}
