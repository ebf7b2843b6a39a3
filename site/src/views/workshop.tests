import test_tabs { css, open_tab }
import ../helpers {
  best_stars, copy_one_of_eight, copy_shelved, crank_to_end, delete_shelved, draw, enter_title, ink,
  new_scene, open_scene, open_shelf, shelf_titles, verdict,
}
import ../rules/samples { two_gaps_code }

with test_tabs

test "the shelf starts bare, and a new scene has three level laps and an inkwell of 600" {
  tab = open_tab("/")
  expect shelf_titles(tab) == [] and tab.is_visible("The shelf is bare")
  expect tab.is_disabled("Hint") and tab.is_disabled("Share")
  tab.click("New scene")
  expect tab.texts(css("h2")) == ["Untitled"] and ink(tab) == "Ink 0 of 600"
  expect verdict(tab) == "He gets home." and tab.count(css(".lap")) == 3
  tab.click("Back to the shelf")
  expect tab.texts(css(".shelf b")) == ["Untitled"] and tab.is_visible("1 of 20 scenes")
}

test "a copy has a scene's land but none of its ink, keeps its own, and earns no stars" {
  set_time_limit(2m)
  tab = open_tab("/")
  draw(tab, [(20.0, 200.0), (70.0, 200.0)])
  copy_one_of_eight(tab, "1. The First Ravine")
  expect ink(tab) == "Ink 0 of 600" and verdict(tab) == "On lap 1, he falls into the ravine."
  expect tab.is_disabled("Undo") and tab.is_disabled("Hint")
  tab.click("Ink")
  draw(tab, [(170.0, 100.0), (330.0, 100.0)])
  crank_to_end(tab)
  expect tab.is_visible("Home at last") and tab.count(css(".earned")) == 0
  tab.reload()
  expect ink(tab) == "Ink 160 of 600"

  open_scene(tab, 1)
  tab.reload()
  expect ink(tab) == "Ink 50 of 320" and best_stars(tab, 1) == 0
  copy_shelved(tab, "The First Ravine")
  expect ink(tab) == "Ink 0 of 600"
    and shelf_titles(tab) == ["The First Ravine", "The First Ravine"]
}

test "deleting a scene asks first" {
  tab = open_tab("/")
  new_scene(tab)
  tab.click("Back to the shelf")
  tab.click("Delete Untitled")
  tab.click("Keep it")
  expect shelf_titles(tab) == ["Untitled"]
  delete_shelved(tab, "Untitled")
  expect shelf_titles(tab) == []
  tab.reload()
  expect tab.texts(css("h2")) == ["The First Ravine"] and shelf_titles(tab) == []
}

test "the keys don't reach the scene that waits behind the shelf" {
  tab = open_tab("/")
  draw(tab, [(20.0, 200.0), (70.0, 200.0)])
  open_shelf(tab)
  for key in ["ctrl+z", "p"] { tab.press(key) }
  open_scene(tab, 1)
  expect ink(tab) == "Ink 50 of 320" and tab.is_visible("Play") and tab.is_enabled("Undo")
}

test "tabs share the shelf, and one whose scene is deleted goes there" {
  (first, second) = (open_tab("/"), open_tab("/"))
  new_scene(first)
  expect shelf_titles(second) == ["Untitled"]
  first.click("Ink")
  draw(first, [(20.0, 200.0), (70.0, 200.0)])
  second.click("Open Untitled")
  draw(second, [(20.0, 230.0), (50.0, 230.0)])
  expect ink(first) == "Ink 80 of 600" and first.is_disabled("Undo")

  delete_shelved(second, "Untitled")
  expect first.is_visible("The shelf is bare")
}

test "a tab that missed its scene's deletion doesn't bring it back, or ink another scene" {
  tab = open_tab("/")
  new_scene(tab)
  tab.store(:local, "shelf", `{"scenes":[]}`, is_heard: false)
  tab.click("Ink")
  draw(tab, [(20.0, 200.0), (70.0, 200.0)])
  expect tab.is_visible("The shelf is bare")
  open_scene(tab, 1)
  expect ink(tab) == "Ink 0 of 320" and tab.is_disabled("Undo")
}

test "the Workshop fits each screen, and the light table holds still as its land is dragged" {
  set_time_limit(3m)
  for width in [320, 800, 1000, 1210] {
    tab = open_tab("/", browser: "{width} wide")
    tab.resize(width, 1600)
    new_scene(tab)
    enter_title(tab, "W".repeat(40))
    before = tab.bounding_box(css("#sheet"))
    draw(tab, [(480.0, 100.0), (100.0, 100.0)])
    expect verdict(tab) == "On lap 1, he falls into the ravine."
    expect tab.bounding_box(css("#sheet")) == before and not tab.overflows_horizontally(css("html"))
    tab.click("Back to the shelf")
    expect not tab.overflows_horizontally(css("html"))
    tab.close()
  }
}

test "clicking about the Workshop at random breaks nothing" {
  set_time_limit(3m)
  tab = open_tab("/?puzzle={two_gaps_code}")
  tab.set_frame_rate(2)
  new_scene(tab)
  tab.run_random_steps(60)
}
