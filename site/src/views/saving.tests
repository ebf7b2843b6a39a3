// The eight scenes' ink and stars, from one visit to the next.
import test_tabs { css, open_blank_tab, open_tab }
import ../helpers { best_stars, crank_to_end, draw, ink, open_scene, position }

with test_tabs

test "each scene keeps its own ink, through a reload, and Undo doesn't reach across them" {
  tab = open_tab("/")
  draw(tab, [(170.0, 100.0), (330.0, 100.0)])
  crank_to_end(tab)
  open_scene(tab, 4)
  expect ink(tab) == "Ink 0 of 360" and tab.is_disabled("Undo") and position(tab) == 0
  draw(tab, [(20.0, 200.0), (70.0, 200.0)])
  tab.reload()
  expect tab.texts(css("h2")) == ["What Goes Up"] and ink(tab) == "Ink 50 of 360"
  open_scene(tab, 1)
  expect ink(tab) == "Ink 160 of 320" and best_stars(tab, 1) == 3 and best_stars(tab, 4) == 0
}

test "a saved scene past the last opens the last, and saved ink is held to its inkwell" {
  tab = open_blank_tab()
  tab.store(:local, "scene", "99")
  tab.store(
    :local,
    "progress",
    `{"scenes":{"ravine":{"strokes":[[[0,9],[321,9]]]},"home":{"strokes":[[[0,9],[321,9]]]}}}`,
  )
  tab.visit("/")
  expect tab.texts(css("h2")) == ["The Long Way Home"] and ink(tab) == "Ink 321 of 600"
  open_scene(tab, 1)
  expect ink(tab) == "Ink 0 of 320"
}

test "a saved count of 4 stars reads as none, and costs nothing else" {
  tab = open_blank_tab()
  ravine = `"ravine":{"strokes":[[[170,100],[330,100]]],"stars":3}`
  doorway = `"doorway":{"strokes":[[[170,105],[260,105]]],"stars":4}`
  tab.store(:local, "progress", "\{\"scenes\":\{{ravine},{doorway}}}")
  tab.visit("/")
  expect ink(tab) == "Ink 160 of 320" and best_stars(tab, 1) == 3
  open_scene(tab, 2)
  expect ink(tab) == "Ink 90 of 320" and best_stars(tab, 2) == 0
}

test "the game can be played when what's saved is damaged, or nothing more can be saved" {
  tab = open_blank_tab()
  tab.store(:local, "scene", "-4")
  tab.store(:local, "progress", `{"scenes":{"ravine":{"strokes":[[[0,0],[9000,0]]]}}}`)
  tab.visit("/")
  tab.set_storage_full(true)
  expect ink(tab) == "Ink 0 of 320"
  draw(tab, [(20.0, 200.0), (70.0, 200.0)])
  draw(tab, [(20.0, 230.0), (50.0, 230.0)])
  expect ink(tab) == "Ink 80 of 320"
}

test "a coordinate of 1.5 in one scene's saved ink costs no other scene, even after a save" {
  tab = open_blank_tab()
  ravine = `"ravine":{"strokes":[[[170,100],[330,100]]],"stars":3}`
  doorway = `"doorway":{"strokes":[[[1.5,105],[260,105]]],"stars":1}`
  tab.store(:local, "progress", "\{\"scenes\":\{{ravine},{doorway}}}")
  tab.visit("/")
  open_scene(tab, 2)
  expect ink(tab) == "Ink 0 of 320" and best_stars(tab, 2) == 1
  draw(tab, [(20.0, 200.0), (70.0, 200.0)])
  tab.reload()
  open_scene(tab, 1)
  expect ink(tab) == "Ink 160 of 320" and best_stars(tab, 1) == 3
}
