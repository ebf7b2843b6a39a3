// One scene, and how an attempt at it is judged.
import json { Json }
import ./belt { Belt, Stroke }
import ./journey { Journey }
import ./landscape { Landscape }
import ./notation { Drawing, stroke_from }

pub type Backdrop = morning | noon | shore | autumn | canyon | dusk | winter | night
Backdrop is Json

pub type Stars = Int where 0 <= it <= 3

pub data Scene {
  id: Text,  // Saved work is filed under this, except in the Workshop, whose shelf has its own ids.
  title: Text,
  story: Text,
  hint: Text,
  backdrop: Backdrop,
  inkwell: Size,
  thrifty_ink: Int,
  land: Landscape,
  answer: Drawing,  // One way to earn all three stars.
}

pub fn Scene.answer_strokes(self) -> List<Stroke> {
  @answer.map(points => stroke_from(points) else panic("an answer is made of strokes"))
}

pub fn Scene.lanterns_lit(self, walked: Journey) -> Int {
  @land.lanterns.count(lantern => walked.lights(lantern))
}

// One star is for getting home, a second for lighting every lantern too, and a third for doing
// both with little ink.
pub fn Scene.stars(self, inked: Belt, walked: Journey) -> Stars {
  claim (result >= 1) == (walked.mishap is none)
  claim (result >= 2) == (result >= 1 and @land.lanterns.all(lantern => walked.lights(lantern)))
  claim (result == 3) == (result >= 2 and inked.ink_used() <= @thrifty_ink)

  if not walked.is_home() { return 0 }
  if @land.lanterns.any(lantern => not walked.lights(lantern)) { return 1 }
  if inked.ink_used() > @thrifty_ink { 2 } else { 3 }
}
