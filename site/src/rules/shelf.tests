import ./samples { belt_of }
import ./scenes

fn puzzle_like(index: Int) -> Origin {
  played = scenes.all[index]
  :sent(puzzle_from(plan.copy_of(played), played.answer) else panic("it can be sent"))
}

fn work_in(shelf: Shelf, id: Str) -> Work { shelf.entries.get(id)?.work() else panic("it's there") }

fn rule_line(edit shelf: Shelf, id: Str, length: Int) {
  before = work_in(shelf, id)
  inked = belt_of([[(0, 250), (length, 250)]], inkwell: before.inked.inkwell)
  expect shelf.keep(id, before, Work { ..before, inked })
}

// A scene of the player's own and two puzzles, with 30, 40 and 50 of ink.
fn stocked() -> Shelf {
  var shelf = Shelf()
  for i, (id, origin) in [
    ("own", Origin.mine(Plan())), ("first", puzzle_like(0)), ("second", puzzle_like(1)),
  ] {
    expect shelf.add(id, origin) == id
    rule_line(edit shelf, id, 30 + 10 * i)
    shelf.award(id, 2)
  }

  shelf
}

fn listing(shelf: Shelf) -> List<Text> {
  shelf.entries.map((id, entry) => "{id} {entry.inked.ink_used()} {entry.stars}")
}

test "each scene has its own ink, only puzzles have stars, and it all reads back from JSON" {
  expect listing(stocked()) == ["own 30 0", "first 40 2", "second 50 2"]
  expect json.decode<Shelf>(json.encode(stocked())) == stocked()
}

test "a full shelf adds nothing, but still finds a puzzle that's on it" {
  var shelf = stocked()
  for i in 3..20 { expect shelf.add("{i}", :mine(Plan())) == "{i}" }
  full = copy shelf
  expect shelf.add("new", :mine(Plan())) is none and shelf.add("new", puzzle_like(2)) is none
  expect shelf.add("new", puzzle_like(1)) == "second" and shelf == full

  shelf.remove("first")
  expect shelf.add("new", puzzle_like(0)) == "new"
  expect listing(shelf) == listing(full)[..1] + listing(full)[2..] + ["new 0 0"]
}

test "an edit of a scene that has since changed or gone is dropped" {
  var shelf = stocked()
  stale = work_in(shelf, "own")
  expect shelf.keep("own", stale, Work { ..stale, plan: Plan().edited(:add_lap) })
  expect not shelf.keep("own", stale, Work { ..stale, inked: Belt(600) })
  shelf.remove("own")
  expect not shelf.keep("own", stale, stale) and listing(shelf) == ["first 40 2", "second 50 2"]
}

// The shelf, once one part of its save has been altered.
fn damaged(part: Str, altered: Str) -> List<Text> {
  saved = json.encode(stocked())
  expect saved.split_text(part).list().size == 2
  listing(json.decode<Shelf>(saved.replace(part, altered)))
}

test "a puzzle whose save is unreadable, or breaks a rule, is left out, and costs no other" {
  (part, altered) = each(
    ("[0,170,100]", "[0,1.5,100]"),
    ("[0,170,100]", "[0,271,100]"),
    ("[220,125]", "[220,225]"),
    ("[330,100]]]", "[300,100]]]"),
    ("[330,100]]]", "[330.5,100]]]"),
    ("The First Ravine", ""),
    (`"id":"first"`, `"id":"own"`),
    (`"id":"first"`, `"id":7`),
  )
  expect damaged(part, altered) == ["own 30 0", "second 50 2"]
}

test "unreadable ink or stars cost a scene nothing else" {
  expect damaged("[40,250]", "[1.5,250]") == ["own 30 0", "first 0 2", "second 50 2"]
  expect damaged("[40,250]", "[400,250]") == ["own 30 0", "first 0 2", "second 50 2"]
  expect damaged(`[40,250]]],"stars":2`, `[40,250]]],"stars":9`)[1] == "first 40 0"
  expect damaged(`"stars":0`, `"stars":3`) == listing(stocked())
}

test "a puzzle that was overwritten is put back, but not one that was deleted, even after a reload" {
  :sent(given) = puzzle_like(2) else panic("it's a puzzle")
  var shelf = stocked()
  for id in ["third", "again"] { shelf.restore(id, given) }
  expect listing(shelf) == listing(stocked()) + ["third 0 0"]
  shelf.remove("third")
  shelf = json.decode<Shelf>(json.encode(shelf))
  shelf.restore("third", given)
  expect listing(shelf) == listing(stocked())
}

test "a save with no list of deleted scenes, or an unreadable one, loses nothing" {
  expect damaged(`,"deleted":[]`, each("", `,"deleted":7`, `,"deleted":[7]`)) == listing(stocked())
}
