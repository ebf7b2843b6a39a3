// What is kept between visits: each scene's ink, and the most stars that it has earned.
import format
import json { Json, RawJson }
import ./belt { Belt }
import ./notation { Drawing, drawing_of, saved_belt, strokes_read_back }
import ./scene { Scene, Stars }

// Whatever is saved here can be read, so that one bad count can't make the whole save unreadable.
data SavedStars { count: Stars = 0 }

SavedStars is Json {
  fn put_to(self, edit out: json.Out, _: format.Levels) { out.put_int(@count) }

  fn get_from<I: format.Reader of json.In>(edit input: I, _: format.Levels) -> SavedStars? {
    input.json(written => some(SavedStars { count: json.try_decode<Stars>(written) else 0 }))
  }
}

data Work is Json { strokes: Drawing = [], stars: SavedStars = SavedStars {} }

pub type Progress { scenes: Map<Text, Work> = Map() }
pub Progress is Json

pub fn Progress.new() -> Progress { Progress {} }

// A damaged save is read a part at a time, so that what's unreadable costs no more than the part
// it's in.
data UnreadProgress is Json { scenes: Map<Text, RawJson> = Map() }
data UnreadWork is Json { strokes: RawJson?, stars: SavedStars = SavedStars {} }

pub fn read_save(text: Str) -> Progress? {
  some(json.decode_saved<Progress>(text)) catch _ { salvage(text) }
}

fn salvage(text: Str) -> Progress? {
  var progress = Progress()
  for id, written in (try json.try_decode<UnreadProgress>(text)).scenes {
    work = json.try_decode<UnreadWork>(written.text()) else continue
    progress.scenes[id] = Work { strokes: readable_strokes(work.strokes), stars: work.stars }
  }

  progress
}

pub fn readable_strokes(written: RawJson?) -> Drawing {
  strokes = json.try_decode<List<RawJson>>((written else return []).text()) else return []
  strokes.filter_map(stroke => json.try_decode<List<(Int, Int)>>(stroke.text()))
}

spec fn saved_ink(progress: Progress, id: Str) -> Drawing {
  progress.scenes.get(id)?.strokes else []
}

pub fn Progress.belt_for(self, played: Scene) -> Belt {
  claim never panics except [prelude.Slice.sum]  // As for a link, in ticket.stet.
  claim result.inkwell == played.inkwell
  claim every inked: Belt {
    if inked.inkwell == played.inkwell and drawing_of(inked) == saved_ink(self, played.id) {
      result == inked
    }
  } by {
    strokes_read_back(inked, saved_ink(self, played.id))
  }

  work = @scenes.get(played.id) else return Belt(played.inkwell)
  saved_belt(work.strokes, played.inkwell)
}

pub fn Progress.stars_for(self, id: Str) -> Stars { @scenes.get(id)?.stars.count else 0 }

// Returns false if the scene's belt is no longer the one that was edited, as when a tab has missed
// another's save.
pub fn Progress.keep(edit self, played: Scene, before: Belt, edited: Belt) -> Bool {
  claim result == (old @belt_for(played) == before)
  claim if result {
    saved_ink(self, played.id) == drawing_of(edited)
  } else {
    identical(self, old self)
  }

  claim every other: Text {
    if other != played.id { saved_ink(self, other) == saved_ink(old self, other) }
  }

  claim every other: Text { @stars_for(other) == old @stars_for(other) }

  if @belt_for(played) != before { return false }
  @scenes.get_or_insert(played.id, Work {}).strokes = drawing_of(edited)
  true
}

// A star that has been earned is never taken away.
pub fn Progress.award(edit self, id: Str, stars: Stars) {
  claim every other: Text { saved_ink(self, other) == saved_ink(old self, other) }
  claim @stars_for(id) == max(stars, old @stars_for(id))
  claim every other: Text {
    if other != id { @stars_for(other) == old @stars_for(other) }
  }

  edit work = @scenes.get_or_insert(id, Work {})
  work.stars.count = max(work.stars.count, stars)
}
