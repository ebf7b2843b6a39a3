import test_tabs { css, open_tab, role }
import ./helpers { crank_to_end, draw, on_sheet, open_scene, shade, verdict }

test "the page opens on the first scene" with test_tabs {
  tab = open_tab("/")
  expect tab.is_visible("The First Ravine") and tab.is_visible(role(:img, "The stage"))
}

test "an empty belt is reported lap by lap, beside the walker's limits" with test_tabs {
  tab = open_tab("/")
  expect tab.texts(css(".verdict")) == ["On lap 1, he falls into the ravine."]
  expect tab.texts(css(".summary")) == ["Falls in", "Not reached", "Not reached"]
  expect tab.texts(css(".limits dd")) == ["35°", "6", "60", "36"]
}

test "the laps are stacked on the light table, and a card brings one to the front" with test_tabs {
  tab = open_tab("/")

  // The first ravine is from 170 to 270, and the second from 230 to 330.
  expect shade(tab, 250.0, 75.0) < shade(tab, 315.0, 75.0) < shade(tab, 135.0, 75.0)
  tab.click(css(".lap", showing: "Lap 2"))
  expect shade(tab, 315.0, 75.0) + 25 < shade(tab, 220.0, 75.0)
  tab.click(css(".lap", showing: "Lap 1"))
  expect shade(tab, 315.0, 75.0) > shade(tab, 220.0, 75.0) + 25
  tab.click(css(".lap", showing: "Lap 1"))
  expect tab.count(css(".lap[aria-pressed=true]")) == 0
}

test "a lap doesn't stay in front when the scene changes" with test_tabs {
  tab = open_tab("/")
  open_scene(tab, 8)
  tab.click(css(".lap", showing: "Lap 5"))
  open_scene(tab, 1)
  expect shade(tab, 135.0, 75.0) > shade(tab, 250.0, 75.0) + 40
}

test "each lap's dots follow that lap's own way" with test_tabs {
  tab = open_tab("/")

  // Only the third lap has a hill, which is 140 high here. Its dots are 4 above that.
  (across, down) = on_sheet(tab, 195.0, 144.0)
  expect tab.color_at(css("#sheet"), across, down).b > 180
  draw(tab, [(170.0, 100.0), (330.0, 100.0)])
  expect tab.color_at(css("#sheet"), across, down).b < 100
}

test "his doorstep is marked from 430 to 479, a step high, in the last lap's color" with test_tabs {
  tab = open_tab("/")
  for (number, ground, color) in [(1, 115.0, (217, 122, 0)), (8, 120.0, (86, 97, 115))] {
    open_scene(tab, number)
    spots = [(431.5, 4.5), (477.5, 4.5), (428.5, 4.5), (481.5, 4.5), (455.0, 7.5)]
    marked = spots.map(((x, y)) => {
      (across, down) = on_sheet(tab, x, ground + y)
      found = tab.color_at(css("#sheet"), across, down)
      (found.r, found.g, found.b) == color
    })

    expect marked == [true, true, false, false, false]
  }
}

test "passing over the cottage is reported, and meets no goal" with test_tabs {
  tab = open_tab("/")
  draw(tab, [(170.0, 100.0), (330.0, 100.0)])
  draw(tab, [(320.0, 140.0), (470.0, 140.0)])
  expect verdict(tab) == "On lap 3, he passes over his cottage."
  expect tab.texts(css(".summary")) == ["Clear", "Clear", "Overshoots"]
  crank_to_end(tab)
  expect tab.count(css(".goals .met")) == 0 and tab.count(css(".earned")) == 0
}

test "each card shows its own lap's ravine" with test_tabs {
  tab = open_tab("/")
  for (lap, gaps) in [(1, [true, false]), (2, [false, true]), (3, [false, false])] {
    card = css(".lap:nth-child({lap}) canvas")
    scale = tab.bounding_box(card).width / 480.0
    expect [200.0, 300.0].map(x => tab.color_at(card, x * scale, 210.0 * scale).g > 200) == gaps
  }
}

test "the page fits each screen, and the belt holds still as the verdict changes" with test_tabs {
  set_time_limit(2m)
  for width in [320, 390, 800, 1000, 1210] {
    tab = open_tab("/", browser: "{width} wide")
    tab.resize(width, 1400)
    open_scene(tab, 8)
    before = tab.bounding_box(css("#sheet"))
    draw(tab, [(20.0, 110.0), (40.0, 160.0)])
    expect verdict(tab) == "On lap 1, he stops at a line steeper than 35°."
    expect tab.bounding_box(css("#sheet")) == before
    expect not tab.overflows_horizontally(css("html"))
    tab.close()
  }
}

test "clicking about at random breaks nothing" with test_tabs {
  set_time_limit(2m)
  tab = open_tab("/")
  tab.set_frame_rate(2)
  draw(tab, [(170.0, 100.0), (330.0, 100.0)])
  tab.run_random_steps(60)
}

test "in scenes 1 and 8, lap 3's number is painted clear of the Home mark" with test_tabs {
  tab = open_tab("/")
  for (number, y) in [(1, 105.0), (8, 100.0)] {
    open_scene(tab, number)
    painted = [417.5, 433.0].map(x => {
      (across, down) = on_sheet(tab, x, y - 2.0)
      found = tab.color_at(css("#sheet"), across, down)
      (found.r, found.g, found.b) == (217, 122, 0)
    })

    expect painted == [true, false]
  }
}
