import test_tabs { css, open_tab, role }
import ../helpers { draw, ink, open_scene, point_to, shade, verdict }

with test_tabs

test "the first scene can be solved with the keyboard alone" {
  tab = open_tab("/")
  tab.focus(css("#sheet"))
  for _ in 0..7 { tab.press("left") }
  for _ in 0..5 { tab.press("down") }
  expect tab.texts(css(".nib")) == ["170 along, 100 up"]
  tab.press("enter")
  for _ in 0..16 { tab.press("right") }
  tab.press("enter")
  expect verdict(tab) == "He gets home, with 3 of 3 lanterns lit." and tab.is_enabled("Undo")
  tab.press("p")
  expect tab.is_visible("Pause")
}

test "a stroke is dropped if the nib is left down" {
  tab = open_tab("/")
  tab.press_in(css("#sheet"), "enter")
  tab.press("right")
  expect ink(tab) == "Ink 10 of 320"
  tab.focus("Play")
  expect ink(tab) == "Ink 0 of 320"
}

test "Escape, Undo or a change of tool in the middle of a stroke drops only that stroke" {
  tab = open_tab("/")
  draw(tab, [(20.0, 200.0), (70.0, 200.0)])
  for key in ["escape", "ctrl+z", "2"] {
    point_to(tab, 100.0, 230.0)
    tab.pointer_down()
    point_to(tab, 130.0, 230.0)
    expect ink(tab) == "Ink 80 of 320"
    tab.press(key)
    point_to(tab, 160.0, 230.0)
    tab.pointer_up()
    expect ink(tab) == "Ink 50 of 320"
  }

  expect tab.attribute("Brush", "aria-pressed") == "true"
  tab.press("ctrl+z")
  expect ink(tab) == "Ink 0 of 320"
  tab.press("ctrl+shift+z")
  expect ink(tab) == "Ink 50 of 320"
}

test "a penciled answer takes no ink, and is rubbed out with a change of scene" {
  tab = open_tab("/")
  open_scene(tab, 6)
  unmarked = shade(tab, 240.0, 165.0)
  tab.click("Hint")
  tab.click("Pencil in an answer")
  expect shade(tab, 240.0, 165.0) > unmarked + 100 and ink(tab) == "Ink 0 of 460"
  open_scene(tab, 1)
  open_scene(tab, 6)
  expect shade(tab, 240.0, 165.0) == unmarked
}

test "the help opens and closes" {
  tab = open_tab("/")
  tab.press("?")
  expect tab.is_focused(css("dialog h2"))
  expect tab.has_text(role(:dialog), "every 480 units")
  expect tab.has_text(role(:dialog), "from 430 to 479 along")
  expect tab.has_text(role(:dialog), "no more than 6 above the ground")
  expect tab.has_text(
    role(:dialog),
    "A lap holds 12 pieces, from 0 to 480 along and 20 to 230 high.",
  )
  expect tab.has_text(role(:dialog), "With Ravine, drag along the lap")
  expect tab.has_text(role(:dialog), "A new Ground or Hill replaces the ground between its ends")
  expect tab.has_text(role(:dialog), "Send as a puzzle")
  tab.click("Close")
  expect tab.count(role(:dialog)) == 0
}
