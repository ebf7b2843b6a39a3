// The two stores that tabs share: the eight scenes' ink and stars, and the Workshop's shelf.
// Nothing else writes to them.
import storage
import ./edits
import ./friends_show
import ./newcomer
import ./studio { Current }
import ../rules/belt { Belt }
import ../rules/progress { Progress }
import ../rules/puzzle { Puzzle }
import ../rules/scene { Stars }
import ../rules/scenes
import ../rules/shelf { Origin, Shelf, Work }

live saved_progress =
  storage.slot("progress", Progress(), from_text: progress.read_save, on.outside_change: catch_up())

live saved_shelf = storage.slot("shelf", Shelf(), on.outside_change: catch_up())

pub live shelved: Shelf = @saved_shelf.value
pub live best_stars = scenes.all.map(played => @saved_progress.value.stars_for(played.id))

// Many scenes are saved together, so each of these looks at whether a change concerns it.
pub fn catch_up() {
  newcomer.look_after()
  studio.leave_if_deleted()
  edits.forget_if_stale()
}

// A tab that was frozen may have missed another's save.
pub fn reread() {
  @saved_progress.read_again()
  @saved_shelf.read_again()
}

pub fn ink_in(current: Current) -> Belt {
  match current {
    :numbered(index) => @saved_progress.value.belt_for(scenes.all[index])
    :shelved(_, entry) => entry.inked
    :unshelved(sent) => Belt(sent.scene.inkwell)
  }
}

// Returns false if the edit is dropped, as it is when what's saved is no longer `before`.
pub fn keep(current: Current, before: Work, edited: Work) -> Bool {
  claim if old friends_show.is_on {
    @saved_progress.found == old @saved_progress.found
      and @saved_shelf.found == old @saved_shelf.found
  }

  if friends_show.is_on { return false }
  match current {
    :numbered(index) =>
      @saved_progress.change(it => it.keep(scenes.all[index], before.inked, edited.inked))
    :shelved(id, _) => @saved_shelf.change(it => it.keep(id, before, edited))
    :unshelved(_) => false
  }
}

// Nothing is written unless the stars are the scene's best, and one's own scenes earn none.
pub fn award(current: Current, earned: Stars) {
  claim if old friends_show.is_on {
    @saved_progress.found == old @saved_progress.found
      and @saved_shelf.found == old @saved_shelf.found
  }

  if friends_show.is_on { return }
  match current {
    :numbered(index) if earned > @best_stars[index] =>
      @saved_progress.change(it => it.award(scenes.all[index].id, earned))
    :shelved(id, entry) if entry.origin is :sent(_) and earned > entry.stars =>
      @saved_shelf.change(it => it.award(id, earned))
    else => {}
  }
}

// Returns the scene's id, which is an old one for a puzzle that's already on the shelf. It's none
// if the scene is turned away.
pub fn add(new_id: Str, added: Origin) -> Text? {
  claim if old friends_show.is_on { @saved_shelf.found == old @saved_shelf.found }

  if friends_show.is_on { return none }
  @saved_shelf.change(it => it.add(new_id, added))
}

pub fn restore(id: Str, given: Puzzle) {
  claim if old friends_show.is_on { @saved_shelf.found == old @saved_shelf.found }

  if friends_show.is_on { return }
  @saved_shelf.change(it => it.restore(id, given))
}

// A friend's show goes on meanwhile, so that room can be made to keep it.
pub fn delete(id: Str) {
  @saved_shelf.change(it => it.remove(id))
  catch_up()
}
