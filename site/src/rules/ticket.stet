// A show, written out so that it can be sent to a friend in a link.
import ./belt { Belt }
import ./notation
import ./scenes

pub data Ticket { scene_index: Int, inked: Belt }

// As in "ravine~170.100.330.100".
pub fn Ticket.code(self) -> Text { notation.write_show(scenes.all[@scene_index].id, @inked) }

pub fn read(code: Str) -> Ticket? {
  // It would take trillions of strokes for their ink to overflow a sum.
  claim never panics except [prelude.Slice.sum]
  claim if result is some(sent) {
    0 <= sent.scene_index < scenes.all.size
      and sent.inked.inkwell == scenes.all[sent.scene_index].inkwell
  }

  (id, drawing) = try notation.read_show(code)
  scene_index = try scenes.all.find_where(played => played.id == id)
  Ticket { scene_index, inked: try notation.belt_from(drawing, scenes.all[scene_index].inkwell) }
}
