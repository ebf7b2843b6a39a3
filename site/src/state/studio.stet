// The scene that is on, the ink on its belt, and the journey that they make.
import page
import storage
import extra/undo { History }
import ./bookmark { Place }
import ./hand
import ../rules/belt { Belt }
import ../rules/journey { travel }
import ../rules/plan { Plan }
import ../rules/progress { Progress }
import ../rules/puzzle { Puzzle }
import ../rules/scenes
import ../rules/shelf { Entry, Origin, Shelf, Work }

live saved =
  storage.slot("progress", Progress(), from_text: progress.read_save, on.outside_change: catch_up())

live saved_shelf = storage.slot("shelf", Shelf(), on.outside_change: catch_up())

pub live shelved: Shelf = @saved_shelf.value

// Each tab has its own scene, so these only start from the bookmark.
var chosen: Place = bookmark.last_place(@shelved)
var last_index = bookmark.last_index()  // This stands in for a chosen scene that's been deleted.

// While the shelf is shown, the scene waits behind it.
pub var is_at_shelf = false

// A link's ink is shown in place of the player's own, which is left alone meanwhile.
var friends_ink: Belt? = none
pub live is_watching = @friends_ink is not none

// If that's the show of a puzzle, it's on in place of the player's scene, and may not be on the
// shelf.
var friends_puzzle: Puzzle? = none

// Only a friend's show can put on a puzzle that isn't on the shelf.
pub type Current = numbered(index: Int) | shelved(id: Text, entry: Entry) | unshelved(Puzzle)

// The scene that is on. A friend's puzzle that's being watched takes the chosen one's place.
pub live current: Current = match (@friends_puzzle, @chosen) {
  (some(sent), _) if @shelved.id_of(sent) is some(id) => on_shelf(id) else :unshelved(sent)
  (some(sent), _) => :unshelved(sent)
  (none, :shelved(id)) => on_shelf(id) else :numbered(@last_index)
  (none, :numbered(index)) => :numbered(index)
}

fn on_shelf(id: Str) -> Current? { :shelved(id, try @shelved.entries.get(id)) }

pub live scene = match @current {
  :numbered(index) => scenes.all[index]
  :shelved(_, entry) => entry.origin.scene()
  :unshelved(sent) => sent.scene
}

pub live own_plan: Plan? = if @current is :shelved(_, entry) { entry.work().plan } else { none }
pub live is_own_scene = @own_plan is not none

pub live own_ink = match @current {
  :numbered(index) => @saved.value.belt_for(scenes.all[index])
  :shelved(_, entry) => entry.inked
  :unshelved(sent) => Belt(sent.scene.inkwell)
}

pub live inked = @friends_ink else @own_ink
pub live work = Work { plan: @own_plan, inked: @inked }
pub live walked = travel(@scene.land, @inked)
pub live stars = @scene.stars(@inked, @walked)
pub live best_stars = scenes.all.map(played => @saved.value.stars_for(played.id))

// The land and the belt that the history, and any gesture in hand, go on from.
var last_known = copy @work
var history = History<Work>.new()
pub live can_undo = @history.can_undo()
pub live can_redo = @history.can_redo()

tested claim if @is_watching { not (@can_undo or @can_redo or hand.is_busy) }

// The lap that has been brought to the front of the light table, unless it's since been taken away.
var chosen_lap: Int? = none

pub live lap_in_front: Int? = if @chosen_lap is some(lap) and lap < @scene.land.laps {
  lap
} else {
  none
}

pub fn toggle_lap(lap: Int) {
  @chosen_lap = if @lap_in_front == lap { none } else { lap }
}

pub var is_answer_shown = false

pub fn toggle_answer() { @is_answer_shown = not @is_answer_shown }

pub fn open_scene(index: Int) {
  @is_at_shelf = false
  if @current == :numbered(index) { return }
  bookmark.mark(:numbered(index))
  turn_to(:numbered(index))
}

pub fn open_shelved(id: Str) {
  @is_at_shelf = false
  bookmark.mark_if_linked(id, is_linked: @newcomer?.id == id)
  if @chosen == :shelved(id) and not @is_watching { return }
  bookmark.mark(:shelved(id))
  turn_to(:shelved(id))
}

fn turn_to(place: Place) {
  @chosen = place
  if place is :numbered(index) { @last_index = index }
  @chosen_lap = none
  @is_answer_shown = false
  (@friends_ink, @friends_puzzle) = (none, none)
  start_afresh()
}

pub fn visit_shelf() {
  @is_at_shelf = true
  reread_saves()
}

pub fn leave_shelf() { @is_at_shelf = false }

// The puzzle that this tab last shelved, or tried to. Another tab that saves at the same moment can
// overwrite it, so this one looks after it.
data Newcomer { id: Text, puzzle: Puzzle, is_left_out: Bool = false }

var newcomer: Newcomer? = none

pub live left_out: Puzzle? = if @newcomer is some(held) and held.is_left_out {
  held.puzzle
} else {
  none
}

pub fn forget_newcomer() { @newcomer = none }

// Puts a scene on the shelf, unless it's a puzzle that's there already, and opens it. Returns false
// if there's no room.
pub fn shelve(added: Origin) -> Bool {
  claim if old @is_watching { @saved_shelf.found == old @saved_shelf.found }

  if @is_watching { return false }
  new_id = page.uuid()
  id = @saved_shelf.change(it => it.add(new_id, added))
  if added is :sent(given) {
    @newcomer = Newcomer { id: id else new_id, puzzle: given, is_left_out: id is none }
  }

  open_shelved(id else return false)
  true
}

// An overwritten puzzle is put back if there's room. One that's been left out doesn't take room
// that's made later, but a save that's heard late may turn out to have it, as may a tab with the
// same link.
fn look_after_newcomer() {
  claim if old @is_watching { @saved_shelf.found == old @saved_shelf.found }

  if @is_watching { return }
  Newcomer { id, puzzle, is_left_out } = copy @newcomer else return
  if not is_left_out and @shelved.has_lost(id, puzzle) and not @shelved.is_full() {
    @saved_shelf.change(it => it.restore(id, puzzle))
  }

  if copy @shelved.id_of(puzzle) is some(found) {
    @newcomer = Newcomer { id: found, puzzle }
    if is_left_out or (@chosen == :shelved(id) and found != id) { open_shelved(found) }
  } else if @shelved.has_lost(id, puzzle) {
    @newcomer = Newcomer { id, puzzle, is_left_out: true }
  } else {
    forget_newcomer()
  }
}

// A friend's show goes on meanwhile, so that room can be made to keep it.
pub fn delete(id: Str) {
  @saved_shelf.change(it => it.remove(id))
  catch_up()
}

pub fn watch(sent: Belt) {
  @friends_ink = sent
  start_afresh()
}

pub fn watch_puzzle(played: Puzzle, sent: Belt) {
  if @shelved.id_of(played) is some(id) { open_shelved(copy id) }
  @friends_puzzle = played
  watch(sent)
}

// A tab that was frozen may have missed another's save.
pub fn reread_saves() {
  @saved.read_again()
  @saved_shelf.read_again()
}

// A player who lacks the show's puzzle goes back to their last scene.
pub fn stop_watching() {
  if not @is_watching { return }
  reread_saves()
  if @friends_puzzle is none {
    @friends_ink = none
    start_afresh()
  } else {
    turn_to(if @current is :shelved(id, _) { :shelved(id) } else { copy @chosen })
    catch_up()
  }
}

// Returns false if the shelf has no room for the show's puzzle.
pub fn keep_friends_ink() -> Bool {
  (kept, played) = (copy @friends_ink else return true, copy @friends_puzzle)
  if @current is :unshelved(_) and @shelved.is_full() { return false }
  stop_watching()
  if played is some(sent) and not shelve(:sent(sent)) { return false }
  set_ink(kept)
  true
}

// Many scenes are saved together, so another tab's save may not concern this one. It never concerns
// a friend's show.
fn catch_up() {
  look_after_newcomer()
  if @chosen is :shelved(id) and not @shelved.entries.has(id) and not @is_watching {
    @is_at_shelf = true
    turn_to(:numbered(@last_index))
  } else if @work != @last_known {
    start_afresh()
  }
}

// The belt or the land has been swapped, here or by another tab, so nothing that was begun on the
// old one applies.
fn start_afresh() {
  @last_known = @work
  @history.clear()
  hand.let_go_and_rewind()
}

pub fn set_ink(changed: Belt) { set_work(Work { ..@work, inked: changed }) }
pub fn set_plan(changed: Plan) { set_work(Work { ..@work, plan: changed }) }

fn set_work(changed: Work) {
  if changed == @work { return }
  @history.record(@work)
  save(changed)
}

pub fn undo() {
  var earlier = copy @work
  if @history.undo(edit earlier) { save(earlier) }
}

pub fn redo() {
  var later = copy @work
  if @history.redo(edit later) { save(later) }
}

fn save(changed: Work) {
  claim if old @is_watching {
    @saved.found == old @saved.found and @saved_shelf.found == old @saved_shelf.found
  }

  if @is_watching { return }
  before = copy @work
  is_kept = match copy @current {
    :numbered(index) => @saved.change(it => it.keep(scenes.all[index], before.inked, changed.inked))
    :shelved(id, _) => @saved_shelf.change(it => it.keep(id, before, changed))
    :unshelved(_) => false
  }

  if is_kept { @last_known = changed } else { start_afresh() }
  catch_up()
}

pub fn award_stars() {
  claim if old @is_watching {
    @saved.found == old @saved.found and @saved_shelf.found == old @saved_shelf.found
  }

  if @is_watching { return }
  earned = @stars
  match copy @current {
    :numbered(index) if earned > @best_stars[index] =>
      @saved.change(it => it.award(scenes.all[index].id, earned))
    :shelved(id, entry) if entry.origin is :sent(_) and earned > entry.stars =>
      @saved_shelf.change(it => it.award(id, earned))
    else => {}
  }
}
