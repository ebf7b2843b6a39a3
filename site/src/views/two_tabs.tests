// Two tabs that play the eight scenes, and hear or miss each other's saves.
import test_tabs { BrowserTab, css, open_tab }
import ../helpers { best_stars, crank_to_end, draw, ink, open_scene, point_to, position }

with test_tabs

test "two tabs share the ink, and neither can undo the other's work" {
  (first, second) = (open_tab("/"), open_tab("/"))
  draw(first, [(20.0, 200.0), (70.0, 200.0)])
  draw(second, [(20.0, 230.0), (50.0, 230.0)])
  expect ink(first) == "Ink 80 of 320" and first.is_disabled("Undo") and second.is_enabled("Undo")
}

test "a stroke that's still in hand can't wipe out what another tab has just drawn" {
  (first, second) = (open_tab("/"), open_tab("/"))
  point_to(first, 20.0, 200.0)
  first.pointer_down()
  point_to(first, 70.0, 200.0)
  expect ink(first) == "Ink 50 of 320"
  draw(second, [(20.0, 230.0), (50.0, 230.0)])
  first.pointer_up()
  expect ink(first) == "Ink 30 of 320" and ink(second) == "Ink 30 of 320"
}

// A tab that's frozen, or in the back/forward cache, isn't told of what others save meanwhile.
fn miss_save(tab: BrowserTab, scenes_json: Str) {
  tab.store(:local, "progress", "\{\"scenes\":{scenes_json}}", is_heard: false)
}

test "a stroke in a tab that missed a save doesn't wipe out what was saved" {
  tab = open_tab("/")
  miss_save(tab, `{"ravine":{"strokes":[[[170,100],[330,100]]]}}`)
  draw(tab, [(20.0, 230.0), (50.0, 230.0)])
  tab.reload()
  expect ink(tab) == "Ink 160 of 320"
}

type Edit = draw | wipe | undo | redo

test "any edit in a tab that missed a save is kept just if that save was to another scene" {
  set_time_limit(2m)
  tab = open_tab("/")
  draw(tab, [(20.0, 200.0), (70.0, 200.0)])
  draw(tab, [(20.0, 230.0), (30.0, 230.0)])
  tab.click("Undo")
  is_same_scene = each(true, false)
  (mine, theirs) = (`{"strokes":[[[20,200],[70,200]]]}`, `{"strokes":[[[170,100],[330,100]]]}`)
  miss_save(tab, "\{\"ravine\":{if is_same_scene { theirs } else { mine }},\"seam\":{theirs}}")

  edit_made = each(Edit.draw, :wipe, :undo, :redo)
  match edit_made {
    :draw => draw(tab, [(20.0, 250.0), (50.0, 250.0)])
    :wipe => tab.click("Wipe the belt")
    :undo => tab.click("Undo")
    :redo => tab.click("Redo")
  }

  used = if is_same_scene { 160 } else { [80, 0, 0, 60][Int(edit_made)] }
  expect ink(tab) == "Ink {used} of 320"
  expect (tab.is_enabled("Undo") or tab.is_enabled("Redo")) == not is_same_scene
  tab.reload()
  expect ink(tab) == "Ink {used} of 320"
  open_scene(tab, 3)
  expect ink(tab) == "Ink 160 of 300"
}

type Errand = draw_elsewhere | wipe_elsewhere | earn_stars_here

test "a tab is undisturbed by any save of another's that leaves its scene's ink alone" {
  set_time_limit(2m)
  (first, second) = (open_tab("/"), open_tab("/"))
  open_scene(second, 2)
  draw(second, [(20.0, 230.0), (50.0, 230.0)])
  draw(first, [(170.0, 100.0), (330.0, 100.0)])
  draw(first, [(20.0, 230.0), (50.0, 230.0)])
  first.click("Undo")
  first.press_in(css(".crank"), "right")
  point_to(first, 20.0, 200.0)
  first.pointer_down()
  point_to(first, 70.0, 200.0)

  match each(Errand.draw_elsewhere, :wipe_elsewhere, :earn_stars_here) {
    :draw_elsewhere => draw(second, [(20.0, 200.0), (50.0, 200.0)])
    :wipe_elsewhere => second.click("Wipe the belt")
    :earn_stars_here => {
      open_scene(second, 1)
      crank_to_end(second)
      expect best_stars(first, 1) == 3
    }
  }

  expect first.is_enabled("Undo") and first.is_enabled("Redo") and position(first) == 20
  first.pointer_up()
  expect ink(first) == "Ink 210 of 320"
}
