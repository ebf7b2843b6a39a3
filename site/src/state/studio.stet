// The scene that is on, the ink on its belt, and the journey that they make.
import storage
import extra/undo { History }
import ./hand
import ../rules/belt { Belt }
import ../rules/journey { travel }
import ../rules/progress { Progress }
import ../rules/scenes

live saved =
  storage.slot("progress", Progress(), from_text: progress.read_save, on.outside_change: catch_up())

live last_opened = storage.slot("scene", 0)

// Each tab has its own scene, so this only starts from the saved one.
pub var scene_index = @last_opened.value.clamp(0, scenes.all.size - 1)

// A link's ink is shown in place of the player's own, which is left alone meanwhile.
var friends_ink: Belt? = none
pub live is_watching = @friends_ink is not none

pub live scene = scenes.all[@scene_index]
pub live own_ink = @saved.value.belt_for(@scene)
pub live inked = @friends_ink else @own_ink
pub live walked = travel(@scene.land, @inked)
pub live stars = @scene.stars(@inked, @walked)
pub live best_stars = scenes.all.map(played => @saved.value.stars_for(played.id))

// The belt that the history, and any gesture in hand, go on from.
var last_known = copy @inked
var history = History<Belt>.new()
pub live can_undo = @history.can_undo()
pub live can_redo = @history.can_redo()

tested claim if @is_watching { not (@can_undo or @can_redo or hand.is_busy) }

// The lap that has been brought to the front of the light table, if any.
pub var lap_in_front: Int? = none

pub fn toggle_lap(lap: Int) {
  @lap_in_front = if @lap_in_front == lap { none } else { lap }
}

pub var is_answer_shown = false

pub fn toggle_answer() { @is_answer_shown = not @is_answer_shown }

pub fn open_scene(index: Int) {
  if index == @scene_index { return }
  @scene_index = index
  @last_opened.set(index)
  @lap_in_front = none
  @is_answer_shown = false
  @friends_ink = none
  start_afresh()
}

pub fn watch(sent: Belt) {
  @friends_ink = sent
  start_afresh()
}

// A tab that was frozen may have missed another's save.
pub fn reread_saves() { @saved.read_again() }

pub fn stop_watching() {
  reread_saves()
  @friends_ink = none
  start_afresh()
}

pub fn keep_friends_ink() {
  kept = copy @friends_ink else return
  stop_watching()
  set_ink(kept)
}

// Every scene's ink and stars are saved together, so another tab's save may not concern this belt.
// It never concerns a friend's.
fn catch_up() {
  if @inked != @last_known { start_afresh() }
}

// The belt has been swapped, here or by another tab, so nothing that was begun on the old one
// applies.
fn start_afresh() {
  @last_known = @inked
  @history.clear()
  hand.let_go_and_rewind()
}

pub fn set_ink(changed: Belt) {
  if changed == @inked { return }
  @history.record(@inked)
  save(changed)
}

pub fn undo() {
  var earlier = copy @inked
  if @history.undo(edit earlier) { save(earlier) }
}

pub fn redo() {
  var later = copy @inked
  if @history.redo(edit later) { save(later) }
}

fn save(changed: Belt) {
  claim if old @is_watching { @saved.found == old @saved.found }

  if @is_watching { return }
  (played, before) = (copy @scene, copy @inked)
  is_kept = @saved.change(it => it.keep(played, before, changed))
  if is_kept { @last_known = changed } else { start_afresh() }
}

pub fn award_stars() {
  claim if old @is_watching { @saved.found == old @saved.found }

  if @is_watching { return }
  (id, earned) = (copy @scene.id, @stars)
  if earned > @best_stars[@scene_index] { @saved.change(it => it.award(id, earned)) }
}
