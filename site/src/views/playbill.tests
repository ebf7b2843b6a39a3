import test_tabs { BrowserTab, css, open_blank_tab, open_tab, wait }
import ../helpers { best_stars, crank_to_end, draw, ink, open_scene, point_to, position, rule }

with test_tabs

test "stars are earned by playing the show to its end, and the best is kept" {
  tab = open_tab("/")
  tab.set_frame_rate(4)
  draw(tab, [(150.0, 100.0), (330.0, 100.0)])
  expect tab.texts(css(".goals li"))
    == ["★ Get him home", "★ with every lantern lit", "☆ on 170 ink or less"]
  tab.click("Play")
  wait(13s)
  expect best_stars(tab, 1) == 0 and not tab.is_visible("Next scene")
  wait(3s)
  expect best_stars(tab, 1) == 2 and tab.is_visible("Could you do it on 170 ink?")

  tab.click("Wipe the belt")
  crank_to_end(tab)
  expect best_stars(tab, 1) == 2 and not tab.is_visible("Next scene")
}

test "a show that fails earns nothing, and a link's ink earns stars once it's kept and played" {
  tab = open_tab("/")
  crank_to_end(tab)
  expect best_stars(tab, 1) == 0
  tab.visit("/?show=ravine~170.100.330.100")
  crank_to_end(tab)
  tab.click("Keep this ink")
  expect position(tab) == 0
  expect ink(tab) == "Ink 160 of 320" and best_stars(tab, 1) == 0
  crank_to_end(tab)
  expect best_stars(tab, 1) == 3
}

test "all eight scenes can be drawn by hand, for three stars each" {
  set_time_limit(3m)
  tab = open_tab("/")
  for index, played in scenes.all {
    expect tab.texts(css("h2")) == [played.title] and position(tab) == 0
    rule(tab, played.answer)
    crank_to_end(tab)
    expect tab.is_visible("Bravo!")
    if index < 7 { tab.click("Next scene") }
  }

  expect tab.is_visible("The end. You have 24 of 24 stars.")
}

test "each scene keeps its own ink, through a reload, and Undo doesn't reach across them" {
  tab = open_tab("/")
  draw(tab, [(170.0, 100.0), (330.0, 100.0)])
  crank_to_end(tab)
  open_scene(tab, 4)
  expect ink(tab) == "Ink 0 of 360" and tab.is_disabled("Undo") and position(tab) == 0
  draw(tab, [(20.0, 200.0), (70.0, 200.0)])
  tab.reload()
  expect tab.texts(css("h2")) == ["What Goes Up"] and ink(tab) == "Ink 50 of 360"
  open_scene(tab, 1)
  expect ink(tab) == "Ink 160 of 320" and best_stars(tab, 1) == 3 and best_stars(tab, 4) == 0
}

test "two tabs share the ink, and neither can undo the other's work" {
  (first, second) = (open_tab("/"), open_tab("/"))
  draw(first, [(20.0, 200.0), (70.0, 200.0)])
  draw(second, [(20.0, 230.0), (50.0, 230.0)])
  expect ink(first) == "Ink 80 of 320" and first.is_disabled("Undo") and second.is_enabled("Undo")
}

test "a stroke that's still in hand can't wipe out what another tab has just drawn" {
  (first, second) = (open_tab("/"), open_tab("/"))
  point_to(first, 20.0, 200.0)
  first.pointer_down()
  point_to(first, 70.0, 200.0)
  expect ink(first) == "Ink 50 of 320"
  draw(second, [(20.0, 230.0), (50.0, 230.0)])
  first.pointer_up()
  expect ink(first) == "Ink 30 of 320" and ink(second) == "Ink 30 of 320"
}

// A tab that's frozen, or in the back/forward cache, isn't told of what others save meanwhile.
fn miss_save(tab: BrowserTab, scenes_json: Str) {
  tab.store(:local, "progress", "\{\"scenes\":{scenes_json}}", is_heard: false)
}

test "a stroke in a tab that missed a save doesn't wipe out what was saved" {
  tab = open_tab("/")
  miss_save(tab, `{"ravine":{"strokes":[[[170,100],[330,100]]]}}`)
  draw(tab, [(20.0, 230.0), (50.0, 230.0)])
  tab.reload()
  expect ink(tab) == "Ink 160 of 320"
}

type Edit = draw | wipe | undo | redo

test "any edit in a tab that missed a save is kept just if that save was to another scene" {
  set_time_limit(2m)
  tab = open_tab("/")
  draw(tab, [(20.0, 200.0), (70.0, 200.0)])
  draw(tab, [(20.0, 230.0), (30.0, 230.0)])
  tab.click("Undo")
  is_same_scene = each(true, false)
  (mine, theirs) = (`{"strokes":[[[20,200],[70,200]]]}`, `{"strokes":[[[170,100],[330,100]]]}`)
  miss_save(tab, "\{\"ravine\":{if is_same_scene { theirs } else { mine }},\"seam\":{theirs}}")

  edit_made = each(Edit.draw, :wipe, :undo, :redo)
  match edit_made {
    :draw => draw(tab, [(20.0, 250.0), (50.0, 250.0)])
    :wipe => tab.click("Wipe the belt")
    :undo => tab.click("Undo")
    :redo => tab.click("Redo")
  }

  used = if is_same_scene { 160 } else { [80, 0, 0, 60][Int(edit_made)] }
  expect ink(tab) == "Ink {used} of 320"
  expect (tab.is_enabled("Undo") or tab.is_enabled("Redo")) == not is_same_scene
  tab.reload()
  expect ink(tab) == "Ink {used} of 320"
  open_scene(tab, 3)
  expect ink(tab) == "Ink 160 of 300"
}

type Errand = draw_elsewhere | wipe_elsewhere | earn_stars_here

test "a tab is undisturbed by any save of another's that leaves its scene's ink alone" {
  set_time_limit(2m)
  (first, second) = (open_tab("/"), open_tab("/"))
  open_scene(second, 2)
  draw(second, [(20.0, 230.0), (50.0, 230.0)])
  draw(first, [(170.0, 100.0), (330.0, 100.0)])
  draw(first, [(20.0, 230.0), (50.0, 230.0)])
  first.click("Undo")
  first.press_in(css(".crank"), "right")
  point_to(first, 20.0, 200.0)
  first.pointer_down()
  point_to(first, 70.0, 200.0)

  match each(Errand.draw_elsewhere, :wipe_elsewhere, :earn_stars_here) {
    :draw_elsewhere => draw(second, [(20.0, 200.0), (50.0, 200.0)])
    :wipe_elsewhere => second.click("Wipe the belt")
    :earn_stars_here => {
      open_scene(second, 1)
      crank_to_end(second)
      expect best_stars(first, 1) == 3
    }
  }

  expect first.is_enabled("Undo") and first.is_enabled("Redo") and position(first) == 20
  first.pointer_up()
  expect ink(first) == "Ink 210 of 320"
}

test "a saved scene past the last opens the last, and saved ink is held to its inkwell" {
  tab = open_blank_tab()
  tab.store(:local, "scene", "99")
  tab.store(
    :local,
    "progress",
    `{"scenes":{"ravine":{"strokes":[[[0,9],[321,9]]]},"home":{"strokes":[[[0,9],[321,9]]]}}}`,
  )
  tab.visit("/")
  expect tab.texts(css("h2")) == ["The Long Way Home"] and ink(tab) == "Ink 321 of 600"
  open_scene(tab, 1)
  expect ink(tab) == "Ink 0 of 320"
}

test "a saved count of 4 stars reads as none, and costs nothing else" {
  tab = open_blank_tab()
  ravine = `"ravine":{"strokes":[[[170,100],[330,100]]],"stars":3}`
  doorway = `"doorway":{"strokes":[[[170,105],[260,105]]],"stars":4}`
  tab.store(:local, "progress", "\{\"scenes\":\{{ravine},{doorway}}}")
  tab.visit("/")
  expect ink(tab) == "Ink 160 of 320" and best_stars(tab, 1) == 3
  open_scene(tab, 2)
  expect ink(tab) == "Ink 90 of 320" and best_stars(tab, 2) == 0
}

test "the game can be played when what's saved is damaged, or nothing more can be saved" {
  tab = open_blank_tab()
  tab.store(:local, "scene", "-4")
  tab.store(:local, "progress", `{"scenes":{"ravine":{"strokes":[[[0,0],[9000,0]]]}}}`)
  tab.visit("/")
  tab.set_storage_full(true)
  expect ink(tab) == "Ink 0 of 320"
  draw(tab, [(20.0, 200.0), (70.0, 200.0)])
  draw(tab, [(20.0, 230.0), (50.0, 230.0)])
  expect ink(tab) == "Ink 80 of 320"
}

test "a coordinate of 1.5 in one scene's saved ink costs no other scene, even after a save" {
  tab = open_blank_tab()
  ravine = `"ravine":{"strokes":[[[170,100],[330,100]]],"stars":3}`
  doorway = `"doorway":{"strokes":[[[1.5,105],[260,105]]],"stars":1}`
  tab.store(:local, "progress", "\{\"scenes\":\{{ravine},{doorway}}}")
  tab.visit("/")
  open_scene(tab, 2)
  expect ink(tab) == "Ink 0 of 320" and best_stars(tab, 2) == 1
  draw(tab, [(20.0, 200.0), (70.0, 200.0)])
  tab.reload()
  open_scene(tab, 1)
  expect ink(tab) == "Ink 160 of 320" and best_stars(tab, 1) == 3
}
