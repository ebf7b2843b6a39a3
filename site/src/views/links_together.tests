// Puzzle links that are opened at the same moment.
import random
import test_tabs { BrowserTab, css, open_blank_tab, open_tab, wait }
import ../helpers {
  bad_puzzle, delete_shelved, link_to, open_scene, open_shelf, shelf_is_full, shelf_titles,
  stock_shelf,
}

with test_tabs

// In a real browser each tab has its own copy of what's stored, and hears late of the others'
// saves. So here each tab has a browser to itself, and the test passes the saves around.
data Racer { tab: BrowserTab, link: Text, is_open: Bool = false, heard: Int = 0 }
data Race { racers: List<Racer>, saves: List<Text> = [] }

fn Race.new(stock: Int, puzzles: [Int]) -> Race {
  var race = Race { racers: [] }
  for i, number in puzzles {
    tab = open_blank_tab(browser: "racer {i}")
    stock_shelf(tab, stock)
    tab.hide()
    race.racers.push(Racer { tab, link: link_to(number) })
  }

  race
}

// The tab opens its link, or else hears of the next save. Once it has saved, it ignores any that
// came before its own.
fn Race.take_turn(edit self, index: Int) {
  edit racer = @racers[index]
  var before = racer.tab.stored(:local, "shelf")
  if not racer.is_open {
    racer.tab.visit(racer.link)
    racer.is_open = true
  } else if racer.heard < @saves.size {
    before = @saves[racer.heard]
    racer.tab.store(:local, "shelf", before)
    racer.heard += 1
  }

  if racer.tab.stored(:local, "shelf") is some(after) and before != after {
    @saves.push(after)
    racer.heard = @saves.size
  }
}

fn Race.is_over(self) -> Bool {
  @racers.all(racer => racer.is_open and racer.heard == @saves.size)
}

// The tabs take these turns, and then take turns in order. So if none are given, every tab opens
// its link before it has heard of any other's.
fn open_together(stock: Int, puzzles: [Int], turns: [Int] = []) -> List<BrowserTab> {
  var race = Race(stock, puzzles)
  for i in turns { race.take_turn(i) }
  while not race.is_over() {
    for i in 0..puzzles.size { race.take_turn(i) }
  }

  race.racers.map(racer => racer.tab)
}

// What the player finds on coming to a tab a minute later.
fn shown_in(tabs: [BrowserTab]) -> List<Text> {
  wait(1m)
  tabs.map(tab => {
    tab.show()
    if tab.is_visible(shelf_is_full) { "full" } else { tab.texts(css("h2")).join("") }
  })
}

fn stocked_titles(count: Int) -> List<Text> { List.filled_by(count, i => "No. {i + 1}") }

test "two links, or five, are all shelved, each tab shows its own, and they outlast a reload" {
  set_time_limit(3m)
  puzzles = List.filled_by(each(2, 5), i => i)
  (tabs, titles) = (open_together(0, puzzles), puzzles.map(number => "P{number}"))
  expect shown_in(tabs) == titles
  for tab in tabs {
    tab.reload()
    expect shelf_titles(tab).sorted() == titles
  }
}

test "one link that's opened in two tabs is shelved once, and both show it" {
  set_time_limit(2m)
  tabs = open_together(0, [0, 0])
  expect shown_in(tabs) == ["P0", "P0"] and tabs.all(tab => shelf_titles(tab) == ["P0"])
}

test "with room for one of two, the shelf keeps all that it had, and the other's tab says so" {
  set_time_limit(2m)
  tabs = open_together(19, [0, 1])
  expect shown_in(tabs) == ["full", "P1"]
  expect tabs.all(tab => shelf_titles(tab) == stocked_titles(19) + ["P1"])
}

test "a tab in the background still says why its link was refused, however late it's looked at" {
  set_time_limit(2m)
  (link, reason) = each(
    (link_to(0), shelf_is_full),
    (link_to(0) + "1", bad_puzzle),
    ("/?show=nowhere", "That link's show couldn't be read."),
  )
  tab = open_blank_tab()
  stock_shelf(tab, 20)
  tab.hide()
  tab.visit(link)
  expect tab.is_visible(reason)
  wait(1m)
  tab.show()
  expect tab.is_visible(reason)
}

test "in any order of saving and hearing, each tab shows its puzzle on the shelf or says why not" {
  set_time_limit(5m)
  var rng = random.new(each(0..12))
  (stock, puzzles) = (16 + rng.below(4), List.filled_by(4, _ => rng.below(6)))
  tabs = open_together(stock, puzzles, turns: List.filled_by(rng.below(16), _ => rng.below(4)))
  (shown, titles) = (shown_in(tabs), shelf_titles(tabs[0]))
  wanted = puzzles.map(number => "P{number}")
  expect shown == wanted.map(title => if titles.has(title) { Text(title) } else { "full" })
  expect titles[..stock] == stocked_titles(stock) and Set.of(titles).size == titles.size
  if stock + Set.of(puzzles).size <= 20 { expect shown == wanted }
}

test "a puzzle that's deleted as soon as it's opened stays deleted, whichever tab deletes it" {
  set_time_limit(2m)
  tabs = [open_tab(link_to(0)), open_tab("/")]
  delete_shelved(tabs[each(0, 1)], "P0")
  expect tabs.all(tab => tab.is_visible("The shelf is bare") and not tab.is_visible(shelf_is_full))
}

test "a puzzle that was left out takes room that's made for it only when it's tried again" {
  set_time_limit(2m)
  tab = open_together(19, [0, 1])[0]
  tab.show()
  tab.click("Try again")
  delete_shelved(tab, "No. 1")
  expect shelf_titles(tab).size == 19 and tab.is_visible(shelf_is_full)
  tab.click("Try again")
  expect shown_in([tab]) == ["P0"] and shelf_titles(tab)[18..] == ["P1", "P0"]
}

test "a tab that was told of a full shelf takes that back if a later save has its puzzle" {
  set_time_limit(2m)

  // The first two tabs each add their puzzle to the next one's save. So the third hears of a full
  // shelf with P1 and P0, and then of one with P2 and P1.
  expect shown_in(open_together(18, [0, 1, 2])) == ["full", "P1", "P2"]
}

test "a reloaded tab shows the puzzle that it opened, until it has turned to another scene" {
  set_time_limit(2m)
  tabs = [0, 1, 1, 2].map(number => open_tab(link_to(number)))
  for tab in tabs { tab.reload() }
  expect shown_in(tabs) == ["P0", "P1", "P1", "P2"]
  open_scene(tabs[0], 2)
  tabs[0].reload()
  open_shelf(tabs[1])
  tabs[1].click("Open P2")
  tabs[1].reload()
  expect shown_in(tabs[..2]) == ["The Doorway", "P2"]
}
