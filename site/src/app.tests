import test_tabs { open_tab, role }

test "the page opens on the first scene" with test_tabs {
  tab = open_tab("/")
  expect tab.is_visible("The First Ravine") and tab.is_visible(role(:img, "The stage"))
}
