import test_tabs { css, open_tab, wait }
import ../helpers { best_stars, crank_to_end, draw, ink, position, rule }

with test_tabs

test "stars are earned by playing the show to its end, and the best is kept" {
  tab = open_tab("/")
  tab.set_frame_rate(4)
  draw(tab, [(150.0, 100.0), (330.0, 100.0)])
  expect tab.texts(css(".goals li"))
    == ["★ Get him home", "★ with every lantern lit", "☆ on 170 ink or less"]
  tab.click("Play")
  wait(13s)
  expect best_stars(tab, 1) == 0 and not tab.is_visible("Next scene")
  wait(3s)
  expect best_stars(tab, 1) == 2 and tab.is_visible("Could you do it on 170 ink?")

  tab.click("Wipe the belt")
  crank_to_end(tab)
  expect best_stars(tab, 1) == 2 and not tab.is_visible("Next scene")
}

test "a show that fails earns nothing, and a link's ink earns stars once it's kept and played" {
  tab = open_tab("/")
  crank_to_end(tab)
  expect best_stars(tab, 1) == 0
  tab.visit("/?show=ravine~170.100.330.100")
  crank_to_end(tab)
  tab.click("Keep this ink")
  expect position(tab) == 0
  expect ink(tab) == "Ink 160 of 320" and best_stars(tab, 1) == 0
  crank_to_end(tab)
  expect best_stars(tab, 1) == 3
}

test "a dark lantern leaves one star, which stays when the R key or the Home key rewinds" {
  tab = open_tab("/?show=ravine~170.70.225.70.270.100.330.100")
  tab.click("Keep this ink")
  for key in ["r", "home"] {
    crank_to_end(tab)
    expect tab.is_visible("Home at last") and tab.is_visible("He left a lantern dark.")
    expect best_stars(tab, 1) == 1 and position(tab) != 0
    tab.press_in(css(".crank"), key)
    expect position(tab) == 0 and best_stars(tab, 1) == 1
  }
}

test "all eight scenes can be drawn by hand, for three stars each" {
  set_time_limit(3m)
  tab = open_tab("/")
  for index, played in scenes.all {
    expect tab.texts(css("h2")) == [played.title] and position(tab) == 0
    rule(tab, played.answer)
    crank_to_end(tab)
    expect tab.is_visible("Bravo!")
    if index < 7 { tab.click("Next scene") }
  }

  expect tab.is_visible("The end. You have 24 of 24 stars.")
}
