import test_tabs { css, open_tab, role }
import ./helpers { shade }

test "the page opens on the first scene" with test_tabs {
  tab = open_tab("/")
  expect tab.is_visible("The First Ravine") and tab.is_visible(role(:img, "The stage"))
}

test "an empty belt is reported lap by lap, beside the walker's limits" with test_tabs {
  tab = open_tab("/")
  expect tab.texts(css(".verdict")) == ["On lap 1, he falls into the ravine."]
  expect tab.texts(css(".summary")) == ["Falls in", "Not reached", "Not reached"]
  expect tab.texts(css(".limits dd")) == ["35°", "6", "60", "36"]
}

test "the laps are stacked on the light table, and a card brings one to the front" with test_tabs {
  tab = open_tab("/")

  // The first ravine is from 170 to 270, and the second from 230 to 330.
  expect shade(tab, 250.0, 75.0) < shade(tab, 315.0, 75.0) < shade(tab, 135.0, 75.0)
  tab.click(css(".lap", showing: "Lap 2"))
  expect shade(tab, 315.0, 75.0) + 25 < shade(tab, 220.0, 75.0)
  tab.click(css(".lap", showing: "Lap 1"))
  expect shade(tab, 315.0, 75.0) > shade(tab, 220.0, 75.0) + 25
  tab.click(css(".lap", showing: "Lap 1"))
  expect tab.count(css(".lap[aria-pressed=true]")) == 0
}
