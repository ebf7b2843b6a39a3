// What is kept between visits: each scene's ink, and the most stars that it has earned.
import json { Json }
import ./belt { Belt, Stroke }
import ./line { Point }
import ./scene { Scene, Stars }

pub type Drawing = List<List<(Int, Int)>>

data Work is Json { strokes: Drawing = [], stars: Stars = 0 }

pub type Progress { scenes: Map<Text, Work> = Map() }
pub Progress is Json

pub fn Progress.new() -> Progress { Progress {} }

pub fn drawing_of(inked: Belt) -> Drawing {
  inked.strokes.map(stroke => stroke.points.map(point => (point.x, point.y)))
}

fn stroke_from(points: [(Int, Int)]) -> Stroke? {
  belt.stroke_of(points.map(((x, y)) => Point { x, y }))
}

// A drawing from outside may have been tampered with, so it has to pass the same tests as fresh
// ink.
pub fn belt_from(drawing: Drawing, played: Scene) -> Belt? {
  var strokes = List<Stroke>()
  for points in drawing { strokes.push(try stroke_from(points)) }

  Belt(played.inkwell).with_strokes(strokes)
}

// Links once let dots in, so a bad stroke may have been saved among the player's own.
pub fn Progress.belt_for(self, played: Scene) -> Belt {
  work = @scenes.get(played.id) else return Belt(played.inkwell)
  Belt(played.inkwell).with_strokes(work.strokes.filter_map(points => stroke_from(points)))
    else Belt(played.inkwell)
}

pub fn Progress.stars_for(self, id: Str) -> Stars { @scenes.get(id)?.stars else 0 }

pub fn Progress.keep(edit self, id: Str, inked: Belt) {
  claim every other: Text { @stars_for(other) == old @stars_for(other) }

  @scenes.get_or_insert(id, Work {}).strokes = drawing_of(inked)
}

// A star that has been earned is never taken away.
pub fn Progress.award(edit self, id: Str, stars: Stars) {
  claim @stars_for(id) == max(stars, old @stars_for(id))
  claim every other: Text {
    if other != id { @stars_for(other) == old @stars_for(other) }
  }

  edit work = @scenes.get_or_insert(id, Work {})
  work.stars = max(work.stars, stars)
}
