// The Workshop's scenes, the player's own and their friends', each with its ink and its stars.
import format
import json { Json, RawJson }
import ./belt { Belt }
import ./notation { Drawing, drawing_of, saved_belt }
import ./plan { Lap, Plan, plan_of }
import ./puzzle { Puzzle, puzzle_from }
import ./salvage
import ./scene { Backdrop, Scene, Stars }

pub const capacity = 20

pub type Origin = mine(Plan) | sent(Puzzle)

pub fn Origin.scene(self) -> Scene {
  match self {
    :mine(planned) => planned.scene()
    :sent(given) => given.scene
  }
}

fn Origin.inkwell(self) -> Size {
  match self {
    :mine(_) => plan.inkwell
    :sent(given) => given.scene.inkwell
  }
}

pub type Entry { pub readonly origin: Origin, pub readonly inked: Belt, pub readonly stars: Stars }
  claim @inked.inkwell == @origin.inkwell()
  claim if @origin is :mine(_) { @stars == 0 }

// All that the player can edit in a scene, and so all that Undo brings back. Only a scene of their
// own has a plan.
pub data Work { plan: Plan?, inked: Belt }

pub fn Entry.work(self) -> Work {
  Work { plan: if @origin is :mine(planned) { planned } else { none }, inked: @inked }
}

// The ids of deleted scenes are kept, so that a tab can tell a puzzle that was deleted from one
// that was overwritten.
pub type Shelf {
  pub readonly entries: Map<Text, Entry> = Map(),
  pub readonly deleted: List<Text> = [],
}
  claim @entries.size <= 20

pub fn Shelf.new() -> Shelf { Shelf {} }

spec fn leaves_others_alone(before: Shelf, after: Shelf, id: Str) -> Bool {
  every other: Text {
    other == id or after.entries.get(other) == before.entries.get(other)
  }
}

pub fn Shelf.is_full(self) -> Bool { @entries.size >= capacity }

pub fn Shelf.id_of(self, wanted: Puzzle) -> Text? {
  claim match result {
    some(id) => @entries.get(id)?.origin == some(:sent(wanted))
    none => every _, entry in @entries { entry.origin != :sent(wanted) }
  }

  for id, entry in @entries {
    if entry.origin is :sent(given) and given == wanted { return id }
  }

  none
}

// Returns the scene's id, which is an old one for a puzzle that's already here. It's none if
// there's no room.
pub fn Shelf.add(edit self, new_id: Str, origin: Origin) -> Text? {
  require not @entries.has(new_id)

  spec is_here = origin is :sent(_) and (any _, entry in old @entries { entry.origin == origin })
  claim (result is none) == (not is_here and old @entries.size == 20)
  claim if is_here or result is none { identical(self, old self) }
  claim leaves_others_alone(old self, self, new_id) and @deleted == old @deleted
  claim if result is some(id) {
    @entries.get(id) is some(entry)
      and entry.origin == origin
      and (is_here or (entry.inked.strokes.is_empty() and entry.stars == 0))
  }

  if origin is :sent(given) and @id_of(given) is some(id) { return id }
  if @is_full() { return none }
  @entries[new_id] = Entry { origin, inked: Belt(origin.inkwell()), stars: 0 }
  new_id
}

pub fn Shelf.remove(edit self, id: Str) {
  claim not @entries.has(id) and leaves_others_alone(old self, self, id)
  claim @deleted.has(id) and every other in old @deleted { @deleted.has(other) }

  @entries.retain((other, _) => other != id)
  @deleted.push(id)
}

// Whether a puzzle that was shelved under this id is missing, though nobody deleted it. A browser
// has no lock on its storage, so another tab may have saved the shelf as it was without it.
pub fn Shelf.has_lost(self, id: Str, given: Puzzle) -> Bool {
  @id_of(given) is none and not @deleted.has(id) and not @entries.has(id)
}

pub fn Shelf.restore(edit self, id: Str, given: Puzzle) {
  spec was_here = any _, entry in old @entries { entry.origin == :sent(given) }
  claim if was_here or old (@deleted.has(id) or @entries.has(id) or @entries.size == 20) {
    identical(self, old self)
  } else {
    @entries.get(id)?.origin == some(:sent(given)) and leaves_others_alone(old self, self, id)
  }

  if @has_lost(id, given) { _ = @add(id, :sent(given)) }
}

// Returns false if the scene is no longer as it was when it was edited, or has been deleted, as
// when a tab has missed another's save.
pub fn Shelf.keep(edit self, id: Str, before: Work, edited: Work) -> Bool {
  require edited.inked.inkwell == before.inked.inkwell
  require (edited.plan is none) == (before.plan is none)

  claim result == (old @entries.get(id)?.work() == before)
  claim if result { @entries.get(id)?.work() == edited } else { identical(self, old self) }
  claim leaves_others_alone(old self, self, id)
  claim @entries.get(id)?.stars == old @entries.get(id)?.stars

  // A puzzle's land can't be edited.
  claim if old @entries.get(id) is some(entry) and entry.origin is :sent(_) {
    @entries.get(id)?.origin == entry.origin
  }

  entry = copy @entries.get(id) else return false
  if entry.work() != before { return false }
  origin: Origin = if edited.plan is some(planned) { :mine(planned) } else { entry.origin }
  @entries[id] = Entry { origin, inked: edited.inked, stars: entry.stars }
  true
}

// Only a puzzle earns stars, and it never loses them.
pub fn Shelf.award(edit self, id: Str, stars: Stars) {
  claim leaves_others_alone(old self, self, id)
  claim match old @entries.get(id) {
    some(before) => @entries.get(id) is some(after)
      and after.origin == before.origin
      and after.inked == before.inked
      and after.stars == if before.origin is :sent(_) { max(before.stars, stars) } else { 0 }
    none => not @entries.has(id)
  }

  if edit @entries.get(id) is some(entry) and entry.origin is :sent(_) {
    entry.stars = max(entry.stars, stars)
  }
}

// Each scene is saved as plain figures, and read by itself. It has to pass the same tests as one
// from a link, and one that doesn't is left out.
data SavedShelf is Json { scenes: List<RawJson> = [], deleted: RawJson? }

data SavedScene is Json {
  id: Text,
  is_puzzle: Bool,
  title: Text,
  backdrop: Backdrop,
  laps: List<Lap>,
  answer: Drawing = [],

  // These are read apart, so that damage to them doesn't cost the land.
  strokes: RawJson?,
  stars: RawJson?,
}

pub Shelf is Json {
  fn put_to(self, edit out: json.Out, levels: format.Levels) {
    scenes = @entries.map((id, entry) => json.encode_raw(saved_form(id, entry)))
    SavedShelf { scenes, deleted: json.encode_raw(@deleted) }.put_to(edit out, levels)
  }

  fn get_from<I: format.Reader of json.In>(edit input: I, _: format.Levels) -> Shelf? {
    input.json(written => read_save(written))
  }
}

fn saved_form(id: Str, entry: Entry) -> SavedScene {
  (planned, answer): (Plan, Drawing) = match entry.origin {
    :mine(own) => (own, [])
    :sent(given) => (given.plan, given.scene.answer)
  }

  SavedScene {
    id,
    is_puzzle: entry.origin is :sent(_),
    title: planned.title,
    backdrop: planned.backdrop,
    laps: planned.laps,
    answer,
    strokes: json.encode_raw(drawing_of(entry.inked)),
    stars: json.encode_raw(entry.stars),
  }
}

fn read_save(text: Str) -> Shelf? {
  whole = json.decode_saved<SavedShelf>(text) catch _ { return none }
  var entries = Map<Text, Entry>()
  for written in whole.scenes {
    saved = json.decode_saved<SavedScene>(written.text()) catch _ { continue }
    if entries.size < capacity and not entries.has(saved.id) {
      entries[saved.id] = entry_from(saved) else continue
    }
  }

  deleted = if whole.deleted is some(ids) { json.try_decode<List<Text>>(ids.text()) } else { none }
  Shelf { entries, deleted: deleted else [] }
}

fn entry_from(saved: SavedScene) -> Entry? {
  planned = plan_of(saved.title, saved.backdrop, saved.laps) catch _ { return none }
  origin: Origin = if saved.is_puzzle {
    :sent(try puzzle_from(planned, saved.answer))
  } else {
    :mine(planned)
  }

  inked = saved_belt(salvage.strokes_in(saved.strokes), origin.inkwell())
  Entry { origin, inked, stars: if saved.is_puzzle { salvage.stars_in(saved.stars) } else { 0 } }
}
