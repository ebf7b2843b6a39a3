// A scene's way from one player's Workshop to another's shelf.
import test_tabs { BrowserTab, css, open_blank_tab, open_tab, role, wait }
import ../helpers {
  bad_puzzle, best_stars, build_two_gaps, copied_link, copy_one_of_eight, copy_shelved,
  crank_to_end, delete_shelved, dig, draw, ink, is_watching, link_to, new_scene, open_scene,
  open_shelf, pieces, place, reshape, rule, shade, shelf_is_full, shelf_stars, shelf_titles,
  stock_shelf, turn_to_lap, verdict,
}
import ../rules/samples { two_gaps_code }
import ../rules/scenes

with test_tabs

const puzzle_link = "/?puzzle=" + two_gaps_code

fn readiness(tab: BrowserTab) -> Text { tab.texts(css(".send p")).join("") }

fn hint(tab: BrowserTab) -> Text {
  tab.click("Hint")
  given = tab.texts(css("dialog p")).join("")
  tab.click("Back to the belt")
  given
}

fn bridge(tab: BrowserTab, from: F64, to: F64) {
  if tab.is_enabled("Wipe the belt") { tab.click("Wipe the belt") }
  draw(tab, [(from, 100.0), (to, 100.0)])
}

fn send(tab: BrowserTab) -> Text {
  tab.click("Send as a puzzle")
  copied_link(tab)
}

test "a scene can be sent only once it needs ink, and its ink lights every lantern on his way home" {
  set_time_limit(3m)
  tab = open_tab("/")
  new_scene(tab)
  expect readiness(tab).contains("it needs no ink") and tab.is_disabled("Send as a puzzle")
  build_two_gaps(tab)
  tab.click("Ink")
  bridge(tab, 100.0, 180.0)
  expect verdict(tab) == "On lap 2, he falls into the ravine."
    and tab.is_disabled("Send as a puzzle")
  expect readiness(tab) == "This scene can't be sent until your ink gets him home."
  bridge(tab, 100.0, 223.0)
  expect ink(tab) == "Ink 123 of 600" and send(tab) == puzzle_link
  expect readiness(tab)
    == "Ready to send. Its third star will allow 130 ink, from an inkwell of 260."

  tab.click("Land")
  reshape(tab, "Lantern 200 at 125", "Height", 143)
  expect readiness(tab).contains("a lantern stays dark") and tab.is_disabled("Send as a puzzle")
  tab.click("Share")
  expect tab.has_text(css(".toast[data-kind=error]"), "a lantern stays dark")
    and copied_link(tab) == puzzle_link
  tab.click("Undo")
  expect pieces(tab).last() == "Lantern 200 at 125" and ink(tab) == "Ink 123 of 600"
  tab.click("Share")
  expect copied_link(tab) == "/?show={two_gaps_code}~100.100.223.100"
  wait(10s)  // The toasts go.

  turn_to_lap(tab, 3)
  place(tab, "Gatehouse", [("From", 300), ("To", 350), ("Lintel", 135)])
  expect verdict(tab) == "On lap 3, he is too high for the doorway."
    and tab.is_disabled("Send as a puzzle")
  reshape(tab, "Gatehouse 300–350 at 135", "Lintel", 136)
  expect send(tab) == gatehouse_link
}

test "a lantern beyond the spot where he's home stays dark, and keeps the scene from being sent" {
  set_time_limit(2m)
  tab = open_tab("/")
  new_scene(tab)
  dig(tab, 100, 180)
  tab.click("Ink")
  bridge(tab, 100.0, 180.0)
  tab.click("Land")
  turn_to_lap(tab, 3)
  place(tab, "Lantern", [("Along", 431), ("Height", 125)])
  expect verdict(tab) == "He gets home, with 0 of 1 lanterns lit."
  expect tab.texts(css(".summary")) == ["Clear", "Clear", "Misses a lantern"]
  expect readiness(tab).contains("a lantern stays dark") and tab.is_disabled("Send as a puzzle")

  reshape(tab, "Lantern 431 at 125", "Along", 430)
  expect verdict(tab) == "He gets home, with 1 of 1 lanterns lit."
  expect readiness(tab).starts_with("Ready to send.") and tab.is_enabled("Send as a puzzle")
}

const gatehouse_link = puzzle_link.replace("g.0.480.100", "g.0.480.100-d.300.350.136")

test "a friend plays the puzzle from an empty belt, and keeps its ink and stars apart from the eight's" {
  set_time_limit(3m)
  tab = open_tab(puzzle_link)
  expect tab.texts(css("h2")) == ["Two Gaps"] and tab.is_visible("Ink 0 of 260")
  expect tab.texts(css(".goals li")).last() == "☆ on 130 ink or less"
  expect verdict(tab) == "On lap 1, he falls into the ravine."
    and tab.count(css(".bench, .modes")) == 0

  unmarked = shade(tab, 165.0, 100.0)
  tab.click("Hint")
  tab.click("Pencil in an answer")
  expect shade(tab, 165.0, 100.0) != unmarked and ink(tab) == "Ink 0 of 260"

  bridge(tab, 90.0, 235.0)
  crank_to_end(tab)
  expect shelf_stars(tab) == [2]
  tab.click("Open Two Gaps")
  bridge(tab, 100.0, 223.0)
  crank_to_end(tab)
  expect tab.is_visible("Bravo!")
  tab.reload()
  expect ink(tab) == "Ink 123 of 260" and shelf_stars(tab) == [3]
  expect tab.count(css("[role=tab] .earned")) == 0

  // A puzzle that differs is another, and the first link still leads to the first.
  tab.visit(gatehouse_link)
  expect ink(tab) == "Ink 0 of 260"
  tab.visit(puzzle_link)
  expect ink(tab) == "Ink 123 of 260"
  expect shelf_titles(tab) == ["Two Gaps", "Two Gaps"] and shelf_stars(tab) == [3, 0]
}

test "a player's own link shelves the puzzle beside the scene that it was sent from" {
  set_time_limit(2m)
  tab = open_tab("/")
  new_scene(tab)
  tab.type("Title", "  Gap  ")
  dig(tab, 100, 180)
  tab.click("Ink")
  rule(tab, [[(100, 100), (140, 100)], [(140, 100), (180, 100)]])
  link = send(tab)
  expect link.starts_with("/?puzzle=476170_")

  tab.visit(link)
  expect tab.texts(css("h2")) == ["Gap"] and ink(tab) == "Ink 0 of 160"
  expect hint(tab) == "Its maker got him home with 2 strokes."
  expect shelf_titles(tab) == ["Gap", "Gap"]
  expect tab.texts(css(".shelf small")) == ["Your own scene", "A friend's puzzle"]
  tab.click(css(".shelf li:first-child .poster"))
  expect ink(tab) == "Ink 80 of 600"
}

test "a puzzle that's deleted and opened again has lost its ink and its stars" {
  set_time_limit(2m)
  tab = open_tab(link_to(0))
  bridge(tab, 100.0, 180.0)
  crank_to_end(tab)
  tab.click("To the shelf")
  expect tab.texts(css(".shelf b")) == ["P0"] and shelf_stars(tab) == [3]
  delete_shelved(tab, "P0")
  tab.visit(link_to(0))
  expect ink(tab) == "Ink 0 of 160" and shelf_titles(tab) == ["P0"] and shelf_stars(tab) == [0]
}

test "a puzzle's land can be copied, without its answer" {
  tab = open_tab(puzzle_link)
  copy_shelved(tab, "Two Gaps")
  expect ink(tab) == "Ink 0 of 600" and tab.is_disabled("Hint")
  reshape(tab, "Ground 0–100 at 100", "To", 180)
  tab.visit(puzzle_link)
  expect verdict(tab) == "On lap 1, he falls into the ravine."
}

test "a copy of scene 4 or 8, inked with its answer, arrives with its figures and its title" {
  set_time_limit(3m)
  (number, inkwell, allowance) = each((4, 400, 200), (8, 600, 410))
  (played, title) = (scenes.all[number - 1], "Łódź ~ 50% & <b>橋</b>")
  tab = open_tab("/")
  copy_one_of_eight(tab, "{number}. {played.title}")
  tab.type("Title", title)
  tab.click("Ink")
  rule(tab, played.answer)
  friend = open_tab(send(tab), browser: "friend")
  expect friend.texts(css("h2")) == [title] and ink(friend) == "Ink 0 of {inkwell}"
  expect friend.texts(css(".goals li")).last() == "☆ on {allowance} ink or less"
}

test "an altered link is refused, and saves nothing" {
  set_time_limit(2m)
  tab = open_tab(gatehouse_link)
  saved = tab.stored(:local, "shelf")
  for (part, altered) in [
    ("100.100.223.100", "100.100.180.100"),
    ("l.200.125", "l.200.143"),
    ("g.0.100.100-g.180.480.100_lap-g.0.150.100-g.223.480.100", "g.0.480.100_lap-g.0.480.100"),
    ("g.0.100.100", "g.0.181.100"),
  ] {
    tab.visit(puzzle_link.replace(part, altered))
    expect tab.is_visible(bad_puzzle)
    expect tab.stored(:local, "shelf") == saved
  }
}

test "a full shelf turns away what's new, but still opens a puzzle that's on it" {
  set_time_limit(3m)
  tab = open_blank_tab()
  stock_shelf(tab, 19)
  tab.visit(puzzle_link)
  (titles, saved) = (shelf_titles(tab), tab.stored(:local, "shelf"))
  tab.click("New scene")
  expect titles.size == 20 and tab.is_visible(shelf_is_full)
  tab.click("Open No. 1")
  tab.visit(gatehouse_link)
  expect tab.is_visible(shelf_is_full) and tab.texts(css("h2")) == ["No. 1"]
  tab.visit(puzzle_link)
  expect tab.texts(css("h2")) == ["Two Gaps"] and tab.stored(:local, "shelf") == saved

  delete_shelved(tab, "No. 2")
  tab.click("New scene")
  expect shelf_titles(tab) == titles[..1] + titles[2..] + ["Untitled"]
}

test "a tab that missed the shelf's filling adds nothing, and drops nothing" {
  tab = open_tab("/")
  open_shelf(tab)
  stock_shelf(tab, 20, is_heard: false)
  tab.click("New scene")
  expect tab.is_visible(shelf_is_full) and tab.count(css(".shelf li")) == 20
}

test "damage to one scene's ink and one puzzle's land costs the other scenes nothing" {
  set_time_limit(3m)
  tab = open_tab(gatehouse_link)
  tab.visit(puzzle_link)
  bridge(tab, 100.0, 223.0)
  crank_to_end(tab)
  ravine = `"ravine":{"strokes":[[[170,100],[330,100]]],"stars":3}`
  doorway = `"doorway":{"strokes":[[[1.5,105],[260,105]]]}`
  tab.store(:local, "progress", "\{\"scenes\":\{{ravine},{doorway}}}", is_heard: false)
  damaged = (tab.stored(:local, "shelf") else "").replace("[300,350,136]", "[1.5,350,136]")
  tab.store(:local, "shelf", damaged, is_heard: false)

  tab.reload()
  expect ink(tab) == "Ink 123 of 260" and shelf_stars(tab) == [3]
  open_scene(tab, 1)
  expect ink(tab) == "Ink 160 of 320" and best_stars(tab, 1) == 3
}

const show_link = "/?show=" + two_gaps_code + "~90.100.235.100"

test "Share on a puzzle copies a show, which leaves no trace on a player who only watches it" {
  set_time_limit(2m)
  friend = open_tab(puzzle_link)
  bridge(friend, 90.0, 235.0)
  friend.click("Share")
  expect copied_link(friend) == show_link

  third = open_tab("/", browser: "third")
  open_scene(third, 2)
  third.visit(show_link)
  expect third.texts(css("h2")) == ["Two Gaps"] and third.is_visible("Lights up")
  crank_to_end(third)
  expect third.is_visible("These stars are your friend's.")
  third.click("Share")
  expect copied_link(third) == show_link
  expect shelf_titles(third) == [] and third.stored(:local, "shelf") is none
  if each(true, false) { third.click("Back to my ink") } else { third.reload() }
  expect third.texts(css("h2")) == ["The Doorway"] and third.is_visible("Ink 0 of 320")
}

test "a show of a puzzle can be studied, and a scene's tab ends it without shelving the puzzle" {
  tab = open_tab(link_to(0).replace("puzzle=", "show=") + "~100.100.180.100")
  tab.click("Lights up")
  expect is_watching(tab) and verdict(tab) == "He gets home." and ink(tab) == "Ink 80 of 160"
  expect hint(tab) == "Its maker got him home with 1 stroke."
  open_scene(tab, 1)
  expect tab.texts(css("h2")) == ["The First Ravine"] and not is_watching(tab)
  expect shelf_titles(tab) == []
}

test "keeping a show's ink shelves its puzzle with no stars, and the puzzle's link leads there" {
  tab = open_tab(show_link)
  crank_to_end(tab)
  tab.click("Keep this ink")
  expect tab.is_visible("Ink 145 of 260") and shelf_stars(tab) == [0]
  open_scene(tab, 1)
  expect ink(tab) == "Ink 0 of 320"
  tab.visit(puzzle_link)
  expect ink(tab) == "Ink 145 of 260" and shelf_stars(tab) == [0]
}

test "a player who has the puzzle goes back to their ink in it, and is asked before it's replaced" {
  set_time_limit(2m)
  tab = open_tab(puzzle_link)
  bridge(tab, 100.0, 150.0)
  open_scene(tab, 2)
  saved = tab.stored(:local, "shelf")
  tab.visit(show_link)
  crank_to_end(tab)
  expect tab.stored(:local, "shelf") == saved
  if each(true, false) {
    tab.click("Back to my ink")
  } else {
    tab.click("Keep this ink")
    tab.click("Use the link's")
    expect ink(tab) == "Ink 145 of 260"
    tab.click("Undo")
  }

  expect ink(tab) == "Ink 50 of 260" and shelf_stars(tab) == [0]
}

test "watching over a scene of one's own gives no way to edit it" {
  set_time_limit(2m)
  tab = open_tab("/")
  new_scene(tab)
  saved = tab.stored(:local, "shelf")
  tab.visit(show_link)
  tab.click("Lights up")
  for key in ["l", "delete", "ctrl+z"] { tab.press(key) }
  draw(tab, [(480.0, 100.0), (300.0, 100.0)])
  expect tab.count(css(".bench, .modes")) == 0 and ink(tab) == "Ink 145 of 260"
  tab.click("Back to my ink")
  expect ink(tab) == "Ink 0 of 600" and tab.stored(:local, "shelf") == saved
}

test "if their own scene is deleted during a show, the player goes back to their last of the eight" {
  set_time_limit(2m)
  tab = open_tab("/")
  open_scene(tab, 2)
  new_scene(tab)
  tab.visit(show_link)
  delete_shelved(tab, "Untitled")
  tab.click("Back to my ink")
  expect tab.texts(css("h2")) == ["The Doorway"] and ink(tab) == "Ink 0 of 320"
}

test "with a full shelf, a show can be watched, but not kept until there's room" {
  set_time_limit(2m)
  tab = open_tab(show_link)
  stock_shelf(tab, 20, is_heard: each(true, false))
  saved = tab.stored(:local, "shelf")
  tab.click("Keep this ink")
  expect tab.is_visible(shelf_is_full) and is_watching(tab)
  expect tab.stored(:local, "shelf") == saved and tab.stored(:local, "progress") is none

  delete_shelved(tab, "No. 1")
  tab.click("Keep this ink")
  expect tab.is_visible("Ink 145 of 260") and shelf_titles(tab).size == 20
}

test "a show goes on when another tab deletes its puzzle, and can then be kept afresh" {
  set_time_limit(2m)
  other = open_tab(puzzle_link)
  watcher = open_tab(show_link)
  delete_shelved(other, "Two Gaps")
  expect is_watching(watcher) and watcher.texts(css("h2")) == ["Two Gaps"]
  watcher.click("Keep this ink")
  expect watcher.is_visible("Ink 145 of 260") and shelf_titles(other) == ["Two Gaps"]
}

test "a scene whose answer is a ramp from the top of a steep hill can be sent, and opens" {
  set_time_limit(3m)
  tab = open_tab("/")
  new_scene(tab)
  turn_to_lap(tab, 3)
  place(tab, "Ground", [("From", 130), ("To", 480), ("Height", 50)])
  place(tab, "Hill", [("From", 100), ("To", 130), ("Left height", 100), ("Right height", 50)])
  expect verdict(tab) == "On lap 3, he runs into a cliff."
  tab.click("Ink")
  for end in [(200.0, 50.0), (200.0, 97.0), (172.0, 50.0)] {
    draw(tab, [(100.0, 100.0), end])
    expect verdict(tab) == "He gets home." and tab.is_enabled("Send as a puzzle")
    tab.click("Undo")
  }

  laps = "lap-g.0.480.100_lap-g.0.100.100-h.100.130.100.50-g.130.480.50"
  tab.visit("/?puzzle=41_noon_{laps}_100.100.200.50")
  expect tab.texts(css("h2")) == ["A"] and ink(tab) == "Ink 0 of 240"
}

test "a scene whose ink leaves him 11 above his doorstep can't be sent, and its link is refused" {
  set_time_limit(3m)
  tab = open_tab(
    "/?puzzle=41_noon_lap-g.0.480.170"
      + "_lap-g.0.407.170-h.424.430.130.100-g.430.480.100_430.111.479.111"
  )
  expect tab.is_visible(bad_puzzle)
  expect tab.stored(:local, "shelf") is none

  new_scene(tab)
  tab.click("Remove the last lap")
  reshape(tab, "Ground 0–480 at 100", "Height", 170)
  turn_to_lap(tab, 2)
  place(tab, "Ground", [("From", 0), ("To", 424), ("Height", 170)])
  reshape(tab, "Ground 0–424 at 170", "To", 407)
  place(tab, "Hill", [("From", 424), ("To", 430), ("Left height", 130), ("Right height", 100)])
  tab.click("Ink")
  draw(tab, [(479.0, 111.0), (430.0, 111.0)])
  expect ink(tab) == "Ink 49 of 600" and verdict(tab) == "On lap 2, he passes over his cottage."
  expect tab.is_disabled("Send as a puzzle")
}
