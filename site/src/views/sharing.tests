import test_tabs { css, open_tab }
import ../helpers { draw, ink, open_scene, verdict }

with test_tabs

test "a friend who opens the link sees the same show, with the lights down" {
  tab = open_tab("/")
  expect tab.is_disabled("Share")
  open_scene(tab, 2)
  draw(tab, [(170.0, 130.0), (320.0, 130.0)])
  tab.click("Share")
  (_, query) = (tab.copied() else "").cut('?')
  expect query == "show=doorway~170.130.320.130"

  friend = open_tab("/?{query else ""}", browser: "friend")
  expect friend.texts(css("h2")) == ["The Doorway"] and not friend.is_visible(css("#sheet"))
  friend.click("Lights up")
  expect friend.is_visible(css("#sheet"))
    and verdict(friend) == "On lap 2, your ink is across his way."
  friend.click("Wipe the belt")
  friend.reload()
  expect ink(friend) == "Ink 0 of 320"
}

test "a link replaces the player's own ink only if they agree, and that can be undone" {
  tab = open_tab("/")
  draw(tab, [(20.0, 200.0), (70.0, 200.0)])
  tab.visit("/?show=ravine~170.100.330.100")
  tab.click("Keep mine")
  expect ink(tab) == "Ink 50 of 320"
  tab.visit("/?show=ravine~170.100.330.100")
  tab.click("Use the link's")
  tab.click("Lights up")
  expect ink(tab) == "Ink 160 of 320"
  tab.click("Undo")
  expect ink(tab) == "Ink 50 of 320"
}

test "Undo still brings back the player's own ink after another tab draws in another scene" {
  first = open_tab("/")
  draw(first, [(20.0, 200.0), (70.0, 200.0)])
  second = open_tab("/?show=ravine~170.100.330.100")
  second.click("Use the link's")
  second.click("Lights up")
  open_scene(first, 2)
  draw(first, [(20.0, 200.0), (40.0, 200.0)])
  expect second.is_enabled("Undo")
  second.click("Undo")
  expect ink(second) == "Ink 50 of 320" and ink(first) == "Ink 20 of 320"
}

test "a damaged link says so" {
  tab = open_tab("/?show=ravine~170.100.330")
  expect tab.is_visible("That link's show couldn't be read.") and ink(tab) == "Ink 0 of 320"
}

test "a link with a dot that takes no ink is refused" {
  tab = open_tab("/?show=ravine~50.110.50.110")
  expect tab.is_visible("That link's show couldn't be read.")
  expect verdict(tab) == "On lap 1, he falls into the ravine." and tab.is_disabled("Wipe the belt")
}

test "with the lights down the stage is only for watching" {
  tab = open_tab("/")
  tab.click("Lights down")
  tab.point_at(css("#stage"), 300.0, 200.0)
  tab.pointer_down()
  tab.point_at(css("#stage"), 400.0, 200.0)
  tab.pointer_up()
  tab.click("Lights up")
  expect ink(tab) == "Ink 0 of 320"
}
