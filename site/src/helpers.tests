// Ways to work the page, and to read it back, in the units that lines are drawn in.
import test_tabs { BrowserTab, css, role }

pub fn position(tab: BrowserTab) -> Int? { tab.attribute(css(".crank"), "aria-valuenow")?.to_int() }

pub fn verdict(tab: BrowserTab) -> Text { tab.texts(css(".verdict")).join("") }
pub fn ink(tab: BrowserTab) -> Text { tab.texts(css(".inkwell .figure")).join("") }

// The pixel of the light table that shows a point of the belt.
pub fn on_sheet(tab: BrowserTab, x: F64, y: F64) -> (F64, F64) {
  scale = tab.bounding_box(css("#sheet")).width / 560.0
  ((x + 40.0) * scale, (285.0 - y) * scale)
}

// The pixel of the stage that shows a point, whose x is measured from the walker's mark.
pub fn on_stage(tab: BrowserTab, x: F64, y: F64) -> (F64, F64) {
  scale = tab.bounding_box(css("#stage")).width / 600.0
  ((x + 224.0) * scale, (318.0 - y) * scale)
}

pub fn point_to(tab: BrowserTab, x: F64, y: F64) {
  (across, down) = on_sheet(tab, x, y)
  tab.point_at(css("#sheet"), across, down)
}

pub fn draw(tab: BrowserTab, path: [(F64, F64)]) {
  for i, (x, y) in path {
    point_to(tab, x, y)
    if i == 0 { tab.pointer_down() }
  }

  tab.pointer_up()
}

// Rules each line of these strokes by itself, with the tool that's in hand.
pub fn rule(tab: BrowserTab, strokes: [List<(Int, Int)>]) {
  for stroke in strokes {
    ends = stroke.map(((x, y)) => (F64(x), F64(y)))
    for i in 1..ends.size { draw(tab, ends[i - 1..i + 1]) }
  }
}

// How dark the light table is at a point of the belt, on average over a few stripes.
pub fn shade(tab: BrowserTab, x: F64, y: F64) -> Int {
  samples = List.filled_by(12, i => {
    (across, down) = on_sheet(tab, x + F64(i) - 6.0, y)
    color = tab.color_at(css("#sheet"), across, down)
    765 - color.r - color.g - color.b
  })

  samples.sum() / 12
}

pub type Mark = gentle | steep | blank

pub fn mark_at(tab: BrowserTab, canvas: Str, pixel: (F64, F64)) -> Mark {
  color = tab.color_at(css(canvas), pixel.0, pixel.1)
  match (color.r, color.g, color.b) {
    (27, 31, 75) => :gentle
    (224, 40, 28) => :steep
    else => :blank
  }
}

pub fn best_stars(tab: BrowserTab, number: Int) -> Int {
  tab.count(css("[role=tab]:nth-child({number}) .earned"))
}

pub fn open_scene(tab: BrowserTab, number: Int) { tab.click(css("[role=tab]:nth-child({number})")) }
pub fn crank_to_end(tab: BrowserTab) { tab.press_in(css(".crank"), "end") }

pub fn is_watching(tab: BrowserTab) -> Bool {
  tab.screen().contains("This is a friend's show.")
    and tab.is_visible("Keep this ink")
    and tab.is_visible("Back to my ink")
}

pub const shelf_is_full = "The shelf is full, with 20 scenes. Delete one to make room."
pub const bad_puzzle = "That link's puzzle is damaged, or breaks the Workshop's rules."
pub const bad_title = "A title needs 1 to 40 characters."

// The Workshop's tab comes after the eight scenes'.
pub fn open_shelf(tab: BrowserTab) { open_scene(tab, 9) }

pub fn shelf_titles(tab: BrowserTab) -> List<Text> {
  open_shelf(tab)
  tab.texts(css(".shelf b"))
}

pub fn new_scene(tab: BrowserTab) {
  open_shelf(tab)
  tab.click("New scene")
}

// `item` is as the menu has it, such as "1. The First Ravine".
pub fn copy_one_of_eight(tab: BrowserTab, item: Str) {
  open_shelf(tab)
  tab.click("Copy one of the eight")
  tab.click(item)
}

pub fn copy_shelved(tab: BrowserTab, title: Str) {
  open_shelf(tab)
  tab.click("Copy {title}")
}

pub fn delete_shelved(tab: BrowserTab, title: Str) {
  open_shelf(tab)
  tab.click("Delete {title}")
  tab.click(role(:button, "Delete"))
}

pub fn enter_title(tab: BrowserTab, title: Str) {
  tab.type("Title", title)
  tab.press("enter")
}

pub fn refusal(tab: BrowserTab) -> Text { tab.texts(css(".refusal")).join("") }

pub fn turn_to_lap(tab: BrowserTab, number: Int) { tab.click(css(".lap:nth-child({number})")) }
pub fn pieces(tab: BrowserTab) -> List<Text> { tab.texts(css(".chips button")) }

pub fn place(tab: BrowserTab, kind: Str, figures: [(Str, Int)]) {
  tab.click(role(:button, kind))
  for (label, figure) in figures { tab.type(label, "{figure}") }
  tab.click("Place")
}

pub fn reshape(tab: BrowserTab, piece: Str, label: Str, figure: Int) {
  tab.click(piece)
  tab.type(label, "{figure}")
  tab.press("enter")
}

pub fn dig(tab: BrowserTab, from: Int, to: Int) {
  tab.click("Ravine")
  tab.type("From", "{from}")
  tab.type("To", "{to}")
  tab.click("Dig")
}

// Builds the land of "Two Gaps", from rules/samples.tests, and leaves its second lap in front.
pub fn build_two_gaps(tab: BrowserTab) {
  new_scene(tab)
  tab.type("Title", "Two Gaps")
  for (lap, near, far) in [(1, 100, 180), (2, 150, 223)] {
    turn_to_lap(tab, lap)
    reshape(tab, "Ground 0–480 at 100", "To", near)
    place(tab, "Ground", [("From", far), ("To", 480), ("Height", 100)])
  }

  place(tab, "Lantern", [("Along", 200), ("Height", 125)])
}

// The link to a puzzle titled "P0", "P1" and so on, whose one ravine is from 100 to 180.
pub fn link_to(number: Int) -> Text {
  "/?puzzle=503{number}_morning_lap-g.0.100.100-g.180.480.100_lap-g.0.480.100_100.100.180.100"
}

// The link that was last copied, without its host.
pub fn copied_link(tab: BrowserTab) -> Text { "/?{(tab.copied() else "").cut('?').1 else ""}" }

// The stars of each puzzle on the shelf.
pub fn shelf_stars(tab: BrowserTab) -> List<Int> {
  List.filled_by(
    shelf_titles(tab).size,
    i => tab.count(css(".shelf li:nth-child({i + 1}) .earned")),
  )
}

// Saves a shelf of so many level scenes, which are titled "No. 1" and so on.
pub fn stock_shelf(tab: BrowserTab, count: Int, is_heard: Bool = true) {
  laps = `[[{"flat":[0,480,100]}],[{"flat":[0,480,100]}]]`
  saved = List.filled_by(count, i => {
    `{"is_puzzle":false,"backdrop":"noon",`
      + "\"id\":\"{i}\",\"title\":\"No. {i + 1}\",\"laps\":{laps}}"
  })

  tab.store(:local, "shelf", "\{\"scenes\":[{saved.join(",")}]}", is_heard: is_heard)
}
