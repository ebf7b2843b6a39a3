// Ways to work the page, and to read it back, in the units that lines are drawn in.
import test_tabs { BrowserTab, css }

pub fn position(tab: BrowserTab) -> Int? { tab.attribute(css(".crank"), "aria-valuenow")?.to_int() }

pub fn verdict(tab: BrowserTab) -> Text { tab.texts(css(".verdict")).join("") }
pub fn ink(tab: BrowserTab) -> Text { tab.texts(css(".inkwell .figure")).join("") }

// The pixel of the light table that shows a point of the belt.
pub fn on_sheet(tab: BrowserTab, x: F64, y: F64) -> (F64, F64) {
  scale = tab.bounding_box(css("#sheet")).width / 560.0
  ((x + 40.0) * scale, (285.0 - y) * scale)
}

// The pixel of the stage that shows a point, whose x is measured from the walker's mark.
pub fn on_stage(tab: BrowserTab, x: F64, y: F64) -> (F64, F64) {
  scale = tab.bounding_box(css("#stage")).width / 600.0
  ((x + 224.0) * scale, (318.0 - y) * scale)
}

pub fn point_to(tab: BrowserTab, x: F64, y: F64) {
  (across, down) = on_sheet(tab, x, y)
  tab.point_at(css("#sheet"), across, down)
}

pub fn draw(tab: BrowserTab, path: [(F64, F64)]) {
  for i, (x, y) in path {
    point_to(tab, x, y)
    if i == 0 { tab.pointer_down() }
  }

  tab.pointer_up()
}

// How dark the light table is at a point of the belt, on average over a few stripes.
pub fn shade(tab: BrowserTab, x: F64, y: F64) -> Int {
  samples = List.filled_by(12, i => {
    (across, down) = on_sheet(tab, x + F64(i) - 6.0, y)
    color = tab.color_at(css("#sheet"), across, down)
    765 - color.r - color.g - color.b
  })

  samples.sum() / 12
}

pub type Mark = gentle | steep | blank

pub fn mark_at(tab: BrowserTab, canvas: Str, pixel: (F64, F64)) -> Mark {
  color = tab.color_at(css(canvas), pixel.0, pixel.1)
  match (color.r, color.g, color.b) {
    (27, 31, 75) => :gentle
    (224, 40, 28) => :steep
    else => :blank
  }
}

pub fn best_stars(tab: BrowserTab, number: Int) -> Int {
  tab.count(css("[role=tab]:nth-child({number}) .earned"))
}

pub fn open_scene(tab: BrowserTab, number: Int) { tab.click(css("[role=tab]:nth-child({number})")) }
pub fn crank_to_end(tab: BrowserTab) { tab.press_in(css(".crank"), "end") }

// The Workshop's tab comes after the eight scenes'.
pub fn shelf_titles(tab: BrowserTab) -> List<Text> {
  open_scene(tab, 9)
  tab.texts(css(".shelf b"))
}

pub fn new_scene(tab: BrowserTab) {
  open_scene(tab, 9)
  tab.click("New scene")
}
