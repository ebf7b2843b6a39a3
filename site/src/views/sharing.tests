import test_tabs { BrowserTab, css, open_blank_tab, open_tab, role, wait }
import ../helpers {
  best_stars, crank_to_end, draw, ink, is_watching, open_scene, open_shelf, position, shelf_is_full,
  shelf_titles, stock_shelf, verdict,
}

with test_tabs

test "a friend who opens the link sees the same show, with the lights down" {
  tab = open_tab("/")
  expect tab.is_disabled("Share")
  open_scene(tab, 2)
  draw(tab, [(170.0, 130.0), (320.0, 130.0)])
  tab.click("Share")
  (_, query) = (tab.copied() else "").cut('?')
  expect query == "show=doorway~170.130.320.130"

  friend = open_tab("/?{query else ""}", browser: "friend")
  expect friend.texts(css("h2")) == ["The Doorway"] and not friend.is_visible(css("#sheet"))
  friend.click("Lights up")
  expect friend.is_visible(css("#sheet"))
    and verdict(friend) == "On lap 2, the ink is across his way."
  friend.click("Keep this ink")
  expect verdict(friend) == "On lap 2, your ink is across his way."
  friend.click("Wipe the belt")
  friend.reload()
  expect ink(friend) == "Ink 0 of 320"
}

const bridge_link = "/?show=ravine~170.100.330.100"
const own_save = `{"scenes":{"ravine":{"strokes":[[[20,200],[70,200]]]}}}`

// The player has 50 of ink in the first scene, and the friend has 160.
fn watch_friend() -> BrowserTab {
  tab = open_blank_tab()
  tab.store(:local, "progress", own_save)
  tab.visit(bridge_link)
  tab
}

test "a link asks nothing, earns nothing, and can be studied and shared but not edited" {
  tab = watch_friend()
  expect is_watching(tab) and tab.count(role(:dialog)) == 0 and tab.is_visible("Lights up")
  crank_to_end(tab)
  expect tab.is_visible("These stars are your friend's.") and best_stars(tab, 1) == 0

  tab.click("Lights up")
  expect is_watching(tab) and verdict(tab) == "He gets home, with 3 of 3 lanterns lit."
  expect tab.texts(css(".summary")) == ["Clear", "Clear", "Clear"]
  draw(tab, [(20.0, 230.0), (50.0, 230.0)])
  tab.press("ctrl+z")
  expect tab.is_disabled("Wipe the belt") and tab.is_disabled("Undo")
  expect ink(tab) == "Ink 160 of 320" and tab.stored(:local, "progress") == own_save

  tab.click("Share")
  expect (tab.copied() else "").ends_with(bridge_link)
  expect tab.is_visible("A link to your friend's show is copied.")
}

type Exit = button | reload | other_scene

test "each way out of a friend's show leads to the player's own ink, rewound" {
  tab = watch_friend()
  crank_to_end(tab)
  match each(Exit.button, :reload, :other_scene) {
    :button => tab.click("Back to my ink")
    :reload => tab.reload()
    :other_scene => {
      open_scene(tab, 2)
      expect ink(tab) == "Ink 0 of 320" and not is_watching(tab)
      open_scene(tab, 1)
    }
  }

  expect tab.is_visible("Ink 50 of 320") and not is_watching(tab) and position(tab) == 0
  expect tab.stored(:local, "progress") == own_save
}

test "a look at the shelf doesn't end a friend's show, but a new scene does, even if it's refused" {
  set_time_limit(2m)
  tab = watch_friend()
  stock_shelf(tab, 20)
  tab.visit(bridge_link)
  open_shelf(tab)
  expect is_watching(tab)
  tab.click("New scene")
  expect tab.is_visible(shelf_is_full) and shelf_titles(tab).size == 20 and not is_watching(tab)
  wait(10s)  // The toast goes.
  open_scene(tab, 1)
  tab.click("Lights up")
  expect ink(tab) == "Ink 50 of 320"
}

test "a link replaces the player's own ink only if they agree, and that can be undone" {
  tab = watch_friend()
  tab.click("Keep this ink")
  tab.click("Keep mine")
  expect is_watching(tab) and tab.stored(:local, "progress") == own_save
  tab.click("Keep this ink")
  tab.click("Use the link's")
  expect tab.is_visible("Ink 160 of 320") and not is_watching(tab) and best_stars(tab, 1) == 0
  crank_to_end(tab)
  expect best_stars(tab, 1) == 3
  tab.click("Undo")
  expect ink(tab) == "Ink 50 of 320"
}

test "keeping asks nothing if there's no ink to lose, and the kept ink outlasts a reload" {
  tab = open_blank_tab()
  tab.store(
    :local,
    "progress",
    each(`{}`, `{"scenes":{"ravine":{"strokes":[[[170,100],[330,100]]]}}}`),
  )
  tab.visit(bridge_link)
  tab.click("Keep this ink")
  expect tab.count(role(:dialog)) == 0 and not is_watching(tab)
  tab.reload()
  expect ink(tab) == "Ink 160 of 320"
}

test "another tab's save, heard or missed, doesn't disturb the watching, and isn't lost to it" {
  tab = open_tab(bridge_link)
  tab.click("Lights up")
  tab.press_in(css(".crank"), "right")
  tab.store(:local, "progress", own_save, is_heard: each(true, false))
  expect is_watching(tab) and position(tab) == 20 and ink(tab) == "Ink 160 of 320"
  if each(true, false) {
    tab.click("Back to my ink")
  } else {
    tab.click("Keep this ink")
    tab.click("Use the link's")
    expect ink(tab) == "Ink 160 of 320"
    tab.click("Undo")
  }

  expect ink(tab) == "Ink 50 of 320"
}

test "a friend's show plays on while a second tab draws in its scene" {
  (watcher, drawer) = (watch_friend(), open_tab("/"))
  watcher.set_frame_rate(2)
  watcher.click("Play")
  draw(drawer, [(20.0, 230.0), (50.0, 230.0)])
  expect is_watching(watcher) and watcher.is_visible("Pause")
  watcher.click("Back to my ink")
  expect ink(watcher) == "Ink 80 of 320" and watcher.is_visible("Play")
}

test "no tool, key or show changes what's saved, or the friend's ink, while watching" {
  set_time_limit(2m)
  tab = watch_friend()
  tab.click("Lights up")
  for tool in ["Line", "Brush", "Move", "Bend", "Erase"] {
    tab.click(tool)
    draw(tab, [(250.0, 100.0), (250.0, 130.0), (50.0, 200.0)])
    tab.focus(css("#sheet"))
    for key in ["enter", "right", "enter", "ctrl+z", "ctrl+shift+z"] { tab.press(key) }
    crank_to_end(tab)
    expect ink(tab) == "Ink 160 of 320" and tab.stored(:local, "progress") == own_save
  }
}

test "Undo still brings back the player's own ink after another tab draws in another scene" {
  first = open_tab("/")
  draw(first, [(20.0, 200.0), (70.0, 200.0)])
  second = open_tab("/?show=ravine~170.100.330.100")
  second.click("Keep this ink")
  second.click("Use the link's")
  open_scene(first, 2)
  draw(first, [(20.0, 200.0), (40.0, 200.0)])
  expect second.is_enabled("Undo")
  second.click("Undo")
  expect ink(second) == "Ink 50 of 320" and ink(first) == "Ink 20 of 320"
}

test "a damaged link says so" {
  tab = open_tab("/?show=ravine~170.100.330")
  expect tab.is_visible("That link's show couldn't be read.") and ink(tab) == "Ink 0 of 320"
}

test "a link with a dot that takes no ink is refused" {
  tab = open_tab("/?show=ravine~50.110.50.110")
  expect tab.is_visible("That link's show couldn't be read.")
  expect verdict(tab) == "On lap 1, he falls into the ravine." and tab.is_disabled("Wipe the belt")
}

test "with the lights down the stage is only for watching" {
  tab = open_tab("/")
  tab.click("Lights down")
  tab.point_at(css("#stage"), 300.0, 200.0)
  tab.pointer_down()
  tab.point_at(css("#stage"), 400.0, 200.0)
  tab.pointer_up()
  tab.click("Lights up")
  expect ink(tab) == "Ink 0 of 320"
}
