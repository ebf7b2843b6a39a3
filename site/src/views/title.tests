// A title is saved or refused as it's left, which may be in the middle of a click or a stroke.
import test_tabs { BoundingBox, BrowserTab, css, open_tab }
import ../helpers {
  bad_title, copied_link, crank_to_end, dig, draw, enter_title, new_scene, on_sheet, pieces,
  refusal, turn_to_lap,
}

with test_tabs

const too_long = "x".repeat(41)

fn ready_to_send(width: Int, height: Int) -> BrowserTab {
  tab = open_tab("/")
  tab.resize(width, height)
  new_scene(tab)
  tab.click("Ravine")
  tab.click("Dig")
  tab.click("Ink")
  draw(tab, [(210.0, 100.0), (270.0, 100.0)])
  tab
}

fn refuse_title(tab: BrowserTab) {
  enter_title(tab, too_long)
  expect refusal(tab) == bad_title
}

// The pointer stays where it was aimed, whatever moves under it.
fn click_middle(tab: BrowserTab, target: Str) {
  tab.hover(target)
  tab.pointer_down()
  tab.pointer_up()
}

fn drag_as_aimed(tab: BrowserTab, from: (F64, F64), to: (F64, F64)) {
  (sheet, whole) = (tab.bounding_box(css("#sheet")), tab.bounding_box(css("html")))
  for i, (x, y) in [from, to] {
    (across, down) = on_sheet(tab, x, y)
    tab.point_at(css("html"), sheet.x - whole.x + across, sheet.y - whole.y + down)
    if i == 0 { tab.pointer_down() }
  }

  tab.pointer_up()
}

test "a click on Send that mends a refused title copies the link" {
  set_time_limit(2m)
  tab = ready_to_send(1440, 1000)
  refuse_title(tab)
  tab.type("Title", "Fixed")
  click_middle(tab, "Send as a puzzle")
  expect copied_link(tab).starts_with("/?puzzle=4669786564_") and refusal(tab) == ""
}

test "a stroke that leaves the title starts where it's aimed, whether it mends it or it's refused" {
  set_time_limit(2m)
  tab = ready_to_send(800, 1200)
  is_mended = each(true, false)
  if is_mended { refuse_title(tab) }
  tab.type("Title", if is_mended { "Fixed" } else { too_long })
  drag_as_aimed(tab, (250.0, 200.0), (350.0, 200.0))
  expect (tab.stored(:local, "shelf") else "").contains("[[250,200],[350,200]]")
  expect tab.texts(css("h2")) == [if is_mended { "Fixed" } else { "Untitled" }]
  expect refusal(tab) == if is_mended { "" } else { bad_title }
}

test "a title's refusal outlasts an edit, but not another refusal or a turn to another lap" {
  set_time_limit(2m)
  tab = open_tab("/")
  new_scene(tab)
  refuse_title(tab)
  dig(tab, 100, 180)
  expect pieces(tab).size == 2 and refusal(tab) == bad_title
  dig(tab, 300, 305)
  expect refusal(tab) == "A ravine has to be at least 6 wide."
  refuse_title(tab)
  turn_to_lap(tab, 2)
  expect refusal(tab) == ""
}

type Before = nothing | title_refused | laps_refused | piece_refused | show_over | show_playing

fn bring_about(tab: BrowserTab, before: Before) {
  match before {
    :nothing => {}
    :title_refused => refuse_title(tab)
    :laps_refused => for _ in 0..2 { tab.click("Remove the last lap") }
    :piece_refused => {
      tab.click("Land")
      tab.click("Dig")
    }
    :show_over => crank_to_end(tab)
    :show_playing => if tab.is_visible("Play") { tab.click("Play") }
  }
}

// All that can be aimed at: where each is, and what each button says.
fn targets(tab: BrowserTab) -> (List<BoundingBox>, List<Text>) {
  (tab.bounding_boxes(css("button, canvas, input, select")), tab.texts(css("button")))
}

test "leaving the title moves nothing that can be aimed at, whatever was typed or was showing" {
  set_time_limit(4m)
  tab = ready_to_send(each(320, 800, 1440), 1800)
  tab.set_reduced_motion(true)
  tab.set_frame_rate(2)
  for before in Before.all {
    for typed in ["W".repeat(40), too_long, "橋 Ǻ"] {
      bring_about(tab, before)
      tab.type("Title", typed)
      aimed_at = targets(tab)
      click_middle(tab, css("h1"))
      expect (before, typed, targets(tab)) == (before, typed, aimed_at)
      expect refusal(tab) == if typed == too_long { bad_title } else { "" }
    }
  }
}
