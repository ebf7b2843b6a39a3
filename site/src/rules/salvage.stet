// Reads the ink and the stars of a scene's save, so that damage costs as little as it can. Both the
// eight scenes and the shelf use this.
import json { RawJson }
import ./notation { Drawing }
import ./scene { Stars }

// An unreadable stroke costs only itself.
pub fn strokes_in(written: RawJson?) -> Drawing {
  strokes = json.try_decode<List<RawJson>>((written else return []).text()) else return []
  strokes.filter_map(stroke => json.try_decode<List<(Int, Int)>>(stroke.text()))
}

// Anything but 0, 1, 2 or 3 reads as 0.
pub fn stars_in(written: RawJson?) -> Stars {
  json.try_decode<Stars>((written else return 0).text()) else 0
}
