// Remembers which scene to open when the page is next loaded.
import storage
import ./newcomer
import ../rules/scenes
import ../rules/shelf { Shelf }

// A scene that the player can turn to.
pub type Place = numbered(index: Int) | shelved(id: Text)

// Saves have always spelled "no scene" this way.
const no_id: Text = ""

// Tabs share the last of the eight that was opened, and any shelved scene that was opened since.
live number = storage.slot("scene", 0)
live shelved_id = storage.slot("shelved-scene", no_id)

// The puzzle that this tab's link opened, until the tab turns to another scene.
live linked_id = storage.slot("linked-puzzle", no_id, area: :session)

pub fn last_index() -> Int { @number.value.clamp(0, scenes.all.size - 1) }

// The tab's own puzzle comes first, and a scene that has left the shelf is passed over.
pub fn last_place(shelved: Shelf) -> Place {
  if shelved.entries.has(@linked_id.value) { return :shelved(@linked_id.value) }
  if shelved.entries.has(@shelved_id.value) { return :shelved(@shelved_id.value) }
  :numbered(last_index())
}

pub fn mark(place: Place) {
  match place {
    :numbered(index) => {
      @number.set(index)
      @shelved_id.set(no_id)
      @linked_id.set(no_id)
    }
    :shelved(id) => @shelved_id.set(id)
  }
}

// Opening the puzzle that this tab shelved marks it as the tab's own, and opening any other shelved
// scene takes that mark away.
pub fn mark_if_linked(id: Str) {
  @linked_id.set(if newcomer.id == id { id } else { no_id })
}
