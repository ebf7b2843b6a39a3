// A scene as it's built in the Workshop. Every plan keeps to the Workshop's limits, whether it was
// edited here, or came from a link or from storage.
import unicode
import ./belt
import ./cutting { Span, is_cut, is_spared }
import ./landscape { Landscape }
import ./piece { Piece }
import ./scene { Backdrop, Scene }

pub const longest_title = 40
pub const fewest_laps = 2
pub const most_laps = 5
pub const most_pieces = 12
pub const lowest = 20
pub const highest = 230
pub const narrowest = 6
pub const inkwell = 600
pub const doorstep_start = belt.length - landscape.garden

pub type Lap = List<Piece>

pub type Plan {
  pub readonly title: Text,
  pub readonly backdrop: Backdrop,
  pub readonly laps: List<Lap>,
}
  claim keeps_to_limits(@title, @laps)

// The limits, in the player's own figures, so that a slip in a constant would show.
spec fn keeps_to_limits(title: Str, laps: [Lap]) -> Bool {
  1 <= title.char_count() <= 40
    and not unicode.trim(title).is_empty()
    and 2 <= laps.size <= 5
    and laps.all(lap => is_sound(lap))
    and laps[0].any(piece => piece.is_ground() and piece.left().x == 0)
    and ends_in_a_doorstep(laps[laps.size - 1])
}

spec fn is_sound(lap: [Piece]) -> Bool {
  lap.size <= 12 and lap.all(piece => fits(piece)) and every i, a in lap {
    every j in 0..i {
      if a.is_ground() and lap[j].is_ground() {
        a.right().x <= lap[j].left().x or lap[j].right().x <= a.left().x
      }
    }
  }
}

spec fn fits(piece: Piece) -> Bool {
  match piece {
    :lantern(x, y) => 0 <= x <= 480 and 20 <= y <= 230
    :hill(from, to, a, b) =>
      0 <= from and from + 6 <= to <= 480 and 20 <= a <= 230 and 20 <= b <= 230
    :flat(from, to, y) | :doorway(from, to, y) | :crag(from, to, y) | :brambles(from, to, y) => {
      0 <= from and from + 6 <= to <= 480 and 20 <= y <= 230
    }
  }
}

// The ground at a cliff is its higher side, so none that ends at 430 may be above the doorstep.
spec fn ends_in_a_doorstep(lap: [Piece]) -> Bool {
  any last in lap {
    height = last.right().y
    last.is_ground()
      and last.right().x == 480
      and (every x in 430..480 {
        any piece in lap {
          piece.is_ground()
            and piece.left().x <= x < piece.right().x
            and piece.left().y == height
            and piece.right().y == height
        }
      })
      and every piece in lap {
        if piece.is_ground() and piece.right().x == 430 { piece.right().y <= height }
      }
  }
}

pub type Fault =
  | bad_title
  | too_few_laps
  | too_many_laps
  | crowded
  | off_the_lap
  | bad_height
  | narrow
  | overlapping
  | no_start
  | no_doorstep
  | sliver
  | ravine_off_the_lap
  | narrow_ravine
  | nothing_to_dig

pub fn plan_of(title: Str, backdrop: Backdrop, take laps: List<Lap>) -> Plan fails Fault {
  claim succeeds == keeps_to_limits(title, laps)
  claim if succeeds {
    result.title == title and result.backdrop == backdrop and result.laps == laps
  }

  if unicode.trim(title).is_empty() or not (1 <= title.char_count() <= longest_title) {
    fail Fault.bad_title
  }

  if laps.size < fewest_laps { fail Fault.too_few_laps }
  if laps.size > most_laps { fail Fault.too_many_laps }
  for lap in laps { check_lap(lap) }
  if ground_from(laps[0], 0) is none { fail Fault.no_start }
  if not has_doorstep(laps[laps.size - 1]) { fail Fault.no_doorstep }
  Plan { title, backdrop, laps }
}

fn check_lap(lap: [Piece]) fails Fault {
  claim succeeds == is_sound(lap)

  if lap.size > most_pieces { fail Fault.crowded }
  for piece in lap { check_piece(piece) }
  for i, piece in lap {
    if lap[..i].any(earlier => overlap(piece, earlier)) { fail Fault.overlapping }
  }
}

fn check_piece(piece: Piece) fails Fault {
  claim succeeds == fits(piece)

  (left, right) = (piece.left(), piece.right())
  if not (0 <= left.x <= belt.length and 0 <= right.x <= belt.length) { fail Fault.off_the_lap }
  if not (lowest <= left.y <= highest and lowest <= right.y <= highest) { fail Fault.bad_height }
  if piece.kind() != :lantern and right.x - left.x < narrowest { fail Fault.narrow }
}

fn overlap(a: Piece, b: Piece) -> Bool {
  a.is_ground() and b.is_ground() and a.left().x < b.right().x and b.left().x < a.right().x
}

// The height of the ground that begins at x, and of that which ends there.
fn ground_from(lap: [Piece], x: Int) -> Int? {
  lap.first_where(piece => piece.is_ground() and piece.left().x == x)?.left().y
}

fn ground_up_to(lap: [Piece], x: Int) -> Int? {
  lap.first_where(piece => piece.is_ground() and piece.right().x == x)?.right().y
}

fn has_doorstep(lap: [Piece]) -> Bool {
  proved require is_sound(lap)
  claim result == ends_in_a_doorstep(lap)

  height = ground_up_to(lap, belt.length) else return false
  for x in doorstep_start..belt.length {
    if not lap.any(piece => is_level_at(piece, x, height)) { return false }
  }

  (ground_up_to(lap, doorstep_start) else height) <= height
}

fn is_level_at(piece: Piece, x: Int, height: Int) -> Bool {
  (left, right) = (piece.left(), piece.right())
  piece.is_ground() and left.x <= x < right.x and left.y == height and right.y == height
}

fn level_lap(height: Int) -> Lap { [:flat(0, belt.length, height)] }

pub fn Plan.new() -> Plan {
  plan_of("Untitled", :morning, List.filled(3, level_lap(100))) catch _ {
    panic("a new scene is sound")
  }
}

// The ground that runs on before and after a scene is left behind.
pub fn copy_of(original: Scene) -> Plan {
  laps = original.land.pieces.map(lap => lap.filter_map(within_lap))
  plan_of(original.title, original.backdrop, laps) catch _ { panic("every scene is sound") }
}

fn within_lap(piece: Piece) -> Piece? {
  :flat(from, to, height) = piece else return piece
  if to <= 0 or from >= belt.length { return none }
  :flat(max(from, 0), min(to, belt.length), height)
}

fn Plan.doorstep(self) -> Int {
  ground_up_to(@laps[@laps.size - 1], belt.length) else panic("every plan has a doorstep")
}

// As in the eight scenes, the ground runs on at both ends, so that the stage is never bare.
pub fn Plan.land(self) -> Landscape {
  start = ground_from(@laps[0], 0) else panic("every plan starts on the ground")
  var laps = copy @laps
  laps[0].push(:flat(-300, 0, start))
  laps[laps.size - 1].push(:flat(belt.length, 900, @doorstep()))
  Landscape(laps)
}

// The scene as its maker plays it. It earns no stars, and has no answer until it's sent.
pub fn Plan.scene(self) -> Scene {
  Scene {
    id: "workshop",
    title: @title,
    story: "A scene of your own. Shape its land, ink a way across, and send it to a friend.",
    hint: "",
    backdrop: @backdrop,
    inkwell,
    thrifty_ink: inkwell,
    land: @land(),
    answer: [],
  }
}

pub type Edit =
  | retitle(Text)
  | repaint(Backdrop)
  | add_lap
  | remove_lap
  | place(lap: Int, piece: Piece)
  | reshape(lap: Int, index: Int, piece: Piece)
  | remove(lap: Int, index: Int)
  | dig(lap: Int, ravine: Span)

spec fn is_ravine(lap: [Piece], from: Int, to: Int) -> Bool {
  0 <= from and from + 6 <= to <= 480 and any piece in lap { not is_spared(piece, from, to) }
}

spec fn is_placed(before: [Piece], after: [Piece], piece: Piece) -> Bool {
  if after.last() != piece { return false }
  others = after[..after.size - 1]
  if piece.is_ground() {
    is_cut(before, others, piece.left().x, piece.right().x)
  } else {
    others == before
  }
}

// This plan stays as it is, so an edit that fails changes nothing.
pub fn Plan.edited(self, change: Edit) -> Plan fails Fault {
  // A piece belongs to its lap alone.
  claim if succeeds
      and change is :place(lap, _) | :reshape(lap, _, _) | :remove(lap, _) | :dig(lap, _) {
    result.laps.size == @laps.size
      and every other, pieces in @laps { other == lap or result.laps[other] == pieces }
  }

  claim if change is :dig(lap, ravine) {
    dug = @laps[..lap] + [ravine.cut_from(@laps[lap])] + @laps[lap + 1..]
    succeeds == (is_ravine(@laps[lap], ravine.from, ravine.to) and keeps_to_limits(@title, dug))
  }

  claim if succeeds and change is :dig(lap, ravine) {
    is_cut(@laps[lap], result.laps[lap], ravine.from, ravine.to)
  }

  claim if succeeds and change is :place(lap, piece) {
    is_placed(@laps[lap], result.laps[lap], piece)
  }

  // Moving or resizing a piece never costs another, so it can't be made to replace other ground.
  claim if succeeds and change is :reshape(lap, index, piece) {
    result.laps[lap].size == @laps[lap].size and every i, other in @laps[lap] {
      result.laps[lap][i] == if i == index { piece } else { other }
    }
  }

  var title = copy @title, backdrop = @backdrop, laps = copy @laps
  match change {
    :retitle(typed) => title = unicode.trim(typed)
    :repaint(chosen) => backdrop = chosen
    :add_lap => laps.push(level_lap(@doorstep()))
    :remove_lap => _ = laps.pop()
    :place(lap, piece) => laps[lap] = with_piece(laps[lap], piece)
    :reshape(lap, index, piece) => laps[lap][index] = piece
    :remove(lap, index) => _ = laps[lap].remove(index)
    :dig(lap, ravine) => laps[lap] = with_ravine(laps[lap], ravine)
  }

  plan_of(title, backdrop, laps)
}

// New ground replaces whatever ground was between its ends.
fn with_piece(lap: [Piece], piece: Piece) -> Lap fails Fault {
  claim if succeeds { is_placed(lap, result, piece) }

  if not piece.is_ground() { return lap + [piece] }
  check_piece(piece)
  without_ground(lap, Span(piece.left().x, piece.right().x)) + [piece]
}

fn with_ravine(lap: [Piece], ravine: Span) -> Lap fails Fault {
  if ravine.from < 0 or ravine.to > belt.length { fail Fault.ravine_off_the_lap }
  if ravine.to - ravine.from < narrowest { fail Fault.narrow_ravine }
  if not lap.any(piece => ravine.cuts(piece)) { fail Fault.nothing_to_dig }
  without_ground(lap, ravine)
}

// A part that's left too narrow has a reason of its own, since it isn't what the player drew.
fn without_ground(lap: [Piece], span: Span) -> Lap fails Fault {
  rest = span.cut_from(lap)
  if rest.any(piece => piece.is_ground() and piece.right().x - piece.left().x < narrowest) {
    fail Fault.sliver
  }

  rest
}
