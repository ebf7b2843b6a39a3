// The scene that is on, the ink on its belt, and the journey that they make.
import page
import ./bookmark { Place }
import ./edits
import ./friends_show
import ./saves
import ../rules/journey { travel }
import ../rules/plan { Plan }
import ../rules/puzzle { Puzzle }
import ../rules/scenes
import ../rules/shelf { Entry, Work }

// Each tab has its own scene, so these only start from the bookmark, in `resume`.
pub var chosen = Place.numbered(0)
var last_index = 0  // This stands in for a chosen scene that's been deleted.

// While the shelf is shown, the scene waits behind it.
pub var is_at_shelf = false

// Only a friend's show can put on a puzzle that isn't on the shelf.
pub type Current = numbered(index: Int) | shelved(id: Text, entry: Entry) | unshelved(Puzzle)

// The scene that is on. A friend's puzzle that's being watched takes the chosen one's place.
pub live current: Current = match (friends_show.puzzle, @chosen) {
  (some(sent), _) if saves.shelved.id_of(sent) is some(id) => on_shelf(id) else :unshelved(sent)
  (some(sent), _) => :unshelved(sent)
  (none, :shelved(id)) => on_shelf(id) else :numbered(@last_index)
  (none, :numbered(index)) => :numbered(index)
}

fn on_shelf(id: Str) -> Current? { :shelved(id, try saves.shelved.entries.get(id)) }

pub live scene = match @current {
  :numbered(index) => scenes.all[index]
  :shelved(_, entry) => entry.origin.scene()
  :unshelved(sent) => sent.scene
}

pub live own_plan: Plan? = if @current is :shelved(_, entry) { entry.work().plan } else { none }
pub live is_own_scene = @own_plan is not none

pub live own_ink = saves.ink_in(@current)
pub live inked = friends_show.inked else @own_ink
pub live work = Work { plan: @own_plan, inked: @inked }
pub live walked = travel(@scene.land, @inked)
pub live stars = @scene.stars(@inked, @walked)

// The lap that has been brought to the front of the light table, unless it's since been taken away.
var chosen_lap: Int? = none

pub live lap_in_front: Int? = if @chosen_lap is some(lap) and lap < @scene.land.laps {
  lap
} else {
  none
}

pub fn toggle_lap(lap: Int) {
  @chosen_lap = if @lap_in_front == lap { none } else { lap }
}

pub var is_answer_shown = false

pub fn toggle_answer() { @is_answer_shown = not @is_answer_shown }

pub fn resume() {
  @last_index = bookmark.last_index()
  turn_to(bookmark.last_place(saves.shelved))
}

pub fn open_scene(index: Int) {
  @is_at_shelf = false
  if @current == :numbered(index) { return }
  bookmark.mark(:numbered(index))
  turn_to(:numbered(index))
}

pub fn open_shelved(id: Str) {
  @is_at_shelf = false
  bookmark.mark_if_linked(id)
  if @chosen == :shelved(id) and not friends_show.is_on { return }
  bookmark.mark(:shelved(id))
  turn_to(:shelved(id))
}

pub fn turn_to(place: Place) {
  @chosen = place
  if place is :numbered(index) { @last_index = index }
  @chosen_lap = none
  @is_answer_shown = false
  friends_show.forget()
  edits.start_afresh()
}

pub fn visit_shelf() {
  @is_at_shelf = true
  saves.reread()
}

pub fn leave_shelf() { @is_at_shelf = false }

// Puts a scene of the player's own on the shelf, and opens it. Returns false if there's no room.
pub fn open_new(planned: Plan) -> Bool {
  open_shelved(saves.add(page.uuid(), :mine(planned)) else return false)
  true
}

// A tab whose scene has been deleted goes to the shelf, though not in the middle of a friend's
// show.
pub fn leave_if_deleted() {
  if @chosen is :shelved(id) and not saves.shelved.entries.has(id) and not friends_show.is_on {
    @is_at_shelf = true
    turn_to(:numbered(@last_index))
  }
}
