// What is kept between visits: each scene's ink, and the most stars that it has earned.
import json { Json, RawJson }
import ./belt { Belt }
import ./notation { Drawing, drawing_of, saved_belt, strokes_read_back }
import ./salvage
import ./scene { Scene, Stars }

data Attempt is Json { strokes: Drawing = [], stars: Stars = 0 }

pub type Progress { scenes: Map<Text, Attempt> = Map() }
pub Progress is Json

pub fn Progress.new() -> Progress { Progress {} }

// A damaged save is read a scene at a time, as the shelf is, so that one scene's damage costs no
// other.
data UnreadProgress is Json { scenes: Map<Text, RawJson> = Map() }
data UnreadAttempt is Json { strokes: RawJson?, stars: RawJson? }

pub fn read_save(text: Str) -> Progress? {
  some(json.decode_saved<Progress>(text)) catch _ { read_damaged(text) }
}

fn read_damaged(text: Str) -> Progress? {
  var progress = Progress()
  for id, written in (try json.try_decode<UnreadProgress>(text)).scenes {
    unread = json.try_decode<UnreadAttempt>(written.text()) else continue
    progress.scenes[id] = Attempt {
      strokes: salvage.strokes_in(unread.strokes),
      stars: salvage.stars_in(unread.stars),
    }
  }

  progress
}

spec fn saved_ink(progress: Progress, id: Str) -> Drawing {
  progress.scenes.get(id)?.strokes else []
}

pub fn Progress.belt_for(self, played: Scene) -> Belt {
  claim never panics except [prelude.Slice.sum]  // As for a link, in ticket.stet.
  claim result.inkwell == played.inkwell
  claim every inked: Belt {
    if inked.inkwell == played.inkwell and drawing_of(inked) == saved_ink(self, played.id) {
      result == inked
    }
  } by {
    strokes_read_back(inked, saved_ink(self, played.id))
  }

  attempt = @scenes.get(played.id) else return Belt(played.inkwell)
  saved_belt(attempt.strokes, played.inkwell)
}

pub fn Progress.stars_for(self, id: Str) -> Stars { @scenes.get(id)?.stars else 0 }

// Returns false if the scene's belt is no longer the one that was edited, as when a tab has missed
// another's save.
pub fn Progress.keep(edit self, played: Scene, before: Belt, edited: Belt) -> Bool {
  claim result == (old @belt_for(played) == before)
  claim if result {
    saved_ink(self, played.id) == drawing_of(edited)
  } else {
    identical(self, old self)
  }

  claim every other: Text {
    if other != played.id { saved_ink(self, other) == saved_ink(old self, other) }
  }

  claim every other: Text { @stars_for(other) == old @stars_for(other) }

  if @belt_for(played) != before { return false }
  @scenes.get_or_insert(played.id, Attempt {}).strokes = drawing_of(edited)
  true
}

// A star that has been earned is never taken away.
pub fn Progress.award(edit self, id: Str, stars: Stars) {
  claim every other: Text { saved_ink(self, other) == saved_ink(old self, other) }
  claim @stars_for(id) == max(stars, old @stars_for(id))
  claim every other: Text {
    if other != id { @stars_for(other) == old @stars_for(other) }
  }

  edit attempt = @scenes.get_or_insert(id, Attempt {})
  attempt.stars = max(attempt.stars, stars)
}
