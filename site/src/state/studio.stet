// The scene that is on, the ink on its belt, and the journey that they make.
import page
import storage
import extra/undo { History }
import ./hand
import ../rules/belt { Belt }
import ../rules/journey { travel }
import ../rules/plan { Plan }
import ../rules/progress { Progress }
import ../rules/puzzle { Puzzle }
import ../rules/scenes
import ../rules/shelf { Entry, Origin, Shelf, Work }

live saved =
  storage.slot("progress", Progress(), from_text: progress.read_save, on.outside_change: catch_up())

live saved_shelf = storage.slot("shelf", Shelf(), on.outside_change: catch_up())
live last_opened = storage.slot("scene", 0)
live last_shelved = storage.slot("shelved-scene", "")  // It's empty after one of the eight.

// The puzzle that this tab's link opened, until the tab turns to another scene.
live last_linked = storage.slot("linked-puzzle", "", area: :session)

pub live shelved: Shelf = @saved_shelf.value

// Each tab has its own scene, so these only start from the saved one. A scene from the shelf is on
// in place of the numbered one.
pub var scene_index = @last_opened.value.clamp(0, scenes.all.size - 1)

var shelf_id: Text? = if @shelved.entries.has(@last_linked.value) {
  @last_linked.value
} else if @shelved.entries.has(@last_shelved.value) {
  @last_shelved.value
} else {
  none
}

// While the shelf is shown, the scene waits behind it.
pub var is_at_shelf = false

// A link's ink is shown in place of the player's own, which is left alone meanwhile.
var friends_ink: Belt? = none
pub live is_watching = @friends_ink is not none

// If that's the show of a puzzle, it's on in place of the player's scene, and may not be on the
// shelf.
var friends_puzzle: Puzzle? = none

live open_id: Text? = if @friends_puzzle is some(sent) { @shelved.id_of(sent) } else { @shelf_id }
live entry: Entry? = if @open_id is some(id) { @shelved.entries.get(id) } else { none }
pub live origin: Origin? = if @friends_puzzle is some(sent) { :sent(sent) } else { @entry?.origin }
pub live is_numbered = @origin is none

pub live scene = @origin?.scene() else scenes.all[@scene_index]
pub live own_plan: Plan? = @entry?.work().plan
pub live is_own_scene = @own_plan is not none

pub live own_ink = if @is_numbered {
  @saved.value.belt_for(@scene)
} else {
  @entry?.inked else Belt(@scene.inkwell)
}

pub live inked = @friends_ink else @own_ink
pub live work = Work { plan: @own_plan, inked: @inked }
pub live walked = travel(@scene.land, @inked)
pub live stars = @scene.stars(@inked, @walked)
pub live best_stars = scenes.all.map(played => @saved.value.stars_for(played.id))

// The land and the belt that the history, and any gesture in hand, go on from.
var last_known = copy @work
var history = History<Work>.new()
pub live can_undo = @history.can_undo()
pub live can_redo = @history.can_redo()

tested claim if @is_watching { not (@can_undo or @can_redo or hand.is_busy) }

// The lap that has been brought to the front of the light table, unless it's since been taken away.
var chosen_lap: Int? = none

pub live lap_in_front: Int? = if @chosen_lap is some(lap) and lap < @scene.land.laps {
  lap
} else {
  none
}

pub fn toggle_lap(lap: Int) {
  @chosen_lap = if @lap_in_front == lap { none } else { lap }
}

pub var is_answer_shown = false

pub fn toggle_answer() { @is_answer_shown = not @is_answer_shown }

pub fn open_scene(index: Int) {
  @is_at_shelf = false
  if index == @scene_index and @is_numbered { return }
  @scene_index = index
  @last_opened.set(index)
  @last_shelved.set("")
  @last_linked.set("")
  turn_to(none)
}

pub fn open_shelved(id: Str) {
  @is_at_shelf = false
  @last_linked.set(if @newcomer?.id == id { id } else { "" })
  if @shelf_id == id and not @is_watching { return }
  @last_shelved.set(id)
  turn_to(id)
}

fn turn_to(id: Text?) {
  @shelf_id = id
  @chosen_lap = none
  @is_answer_shown = false
  (@friends_ink, @friends_puzzle) = (none, none)
  start_afresh()
}

pub fn visit_shelf() {
  @is_at_shelf = true
  reread_saves()
}

pub fn leave_shelf() { @is_at_shelf = false }

// The puzzle that this tab last shelved, or tried to. Another tab that saves at the same moment can
// overwrite it, so this one looks after it.
data Newcomer { id: Text, puzzle: Puzzle, is_left_out: Bool = false }

var newcomer: Newcomer? = none

pub live left_out: Puzzle? = if @newcomer is some(held) and held.is_left_out {
  held.puzzle
} else {
  none
}

pub fn forget_newcomer() { @newcomer = none }

// Puts a scene on the shelf, unless it's a puzzle that's there already, and opens it. Returns false
// if there's no room.
pub fn shelve(added: Origin) -> Bool {
  claim if old @is_watching { @saved_shelf.found == old @saved_shelf.found }

  if @is_watching { return false }
  new_id = page.uuid()
  id = @saved_shelf.change(it => it.add(new_id, added))
  if added is :sent(given) {
    @newcomer = Newcomer { id: id else new_id, puzzle: given, is_left_out: id is none }
  }

  open_shelved(id else return false)
  true
}

// An overwritten puzzle is put back if there's room. One that's been left out doesn't take room
// that's made later, but a save that's heard late may turn out to have it, as may a tab with the
// same link.
fn look_after_newcomer() {
  claim if old @is_watching { @saved_shelf.found == old @saved_shelf.found }

  if @is_watching { return }
  Newcomer { id, puzzle, is_left_out } = copy @newcomer else return
  if not is_left_out and @shelved.has_lost(id, puzzle) and not @shelved.is_full() {
    @saved_shelf.change(it => it.restore(id, puzzle))
  }

  if copy @shelved.id_of(puzzle) is some(found) {
    @newcomer = Newcomer { id: found, puzzle }
    if is_left_out or (@shelf_id == id and found != id) { open_shelved(found) }
  } else if @shelved.has_lost(id, puzzle) {
    @newcomer = Newcomer { id, puzzle, is_left_out: true }
  } else {
    forget_newcomer()
  }
}

// A friend's show goes on meanwhile, so that room can be made to keep it.
pub fn delete(id: Str) {
  @saved_shelf.change(it => it.remove(id))
  catch_up()
}

pub fn watch(sent: Belt) {
  @friends_ink = sent
  start_afresh()
}

pub fn watch_puzzle(played: Puzzle, sent: Belt) {
  if @shelved.id_of(played) is some(id) { open_shelved(copy id) }
  @friends_puzzle = played
  watch(sent)
}

// A tab that was frozen may have missed another's save.
pub fn reread_saves() {
  @saved.read_again()
  @saved_shelf.read_again()
}

// A player who lacks the show's puzzle goes back to their last scene.
pub fn stop_watching() {
  if not @is_watching { return }
  reread_saves()
  if @friends_puzzle is none {
    @friends_ink = none
    start_afresh()
  } else {
    turn_to(if @open_id is none { copy @shelf_id } else { copy @open_id })
    catch_up()
  }
}

// Returns false if the shelf has no room for the show's puzzle.
pub fn keep_friends_ink() -> Bool {
  (kept, played) = (copy @friends_ink else return true, copy @friends_puzzle)
  if played is not none and @entry is none and @shelved.is_full() { return false }
  stop_watching()
  if played is some(sent) and not shelve(:sent(sent)) { return false }
  set_ink(kept)
  true
}

// Many scenes are saved together, so another tab's save may not concern this one. It never concerns
// a friend's show.
fn catch_up() {
  look_after_newcomer()
  if @shelf_id is not none and @entry is none and not @is_watching {
    @is_at_shelf = true
    turn_to(none)
  } else if @work != @last_known {
    start_afresh()
  }
}

// The belt or the land has been swapped, here or by another tab, so nothing that was begun on the
// old one applies.
fn start_afresh() {
  @last_known = @work
  @history.clear()
  hand.let_go_and_rewind()
}

pub fn set_ink(changed: Belt) { set_work(Work { ..@work, inked: changed }) }
pub fn set_plan(changed: Plan) { set_work(Work { ..@work, plan: changed }) }

fn set_work(changed: Work) {
  if changed == @work { return }
  @history.record(@work)
  save(changed)
}

pub fn undo() {
  var earlier = copy @work
  if @history.undo(edit earlier) { save(earlier) }
}

pub fn redo() {
  var later = copy @work
  if @history.redo(edit later) { save(later) }
}

fn save(changed: Work) {
  claim if old @is_watching {
    @saved.found == old @saved.found and @saved_shelf.found == old @saved_shelf.found
  }

  if @is_watching { return }
  (played, before) = (copy @scene, copy @work)
  is_kept = match copy @shelf_id {
    some(id) => @saved_shelf.change(it => it.keep(id, before, changed))
    none => @saved.change(it => it.keep(played, before.inked, changed.inked))
  }

  if is_kept { @last_known = changed } else { start_afresh() }
  catch_up()
}

pub fn award_stars() {
  claim if old @is_watching {
    @saved.found == old @saved.found and @saved_shelf.found == old @saved_shelf.found
  }

  if @is_watching or @is_own_scene { return }
  (id, earned) = (copy @scene.id, @stars)
  if earned <= (@entry?.stars else @best_stars[@scene_index]) { return }
  match copy @shelf_id {
    some(puzzle_id) => @saved_shelf.change(it => it.award(puzzle_id, earned))
    none => @saved.change(it => it.award(id, earned))
  }
}
