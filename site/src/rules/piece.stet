// The pieces that a lap is made of. Each x is measured from that lap's start.
import json { Json }
import ./line { Point }

pub type Piece =
  | flat(from: Int, to: Int, height: Int)
  | hill(from: Int, to: Int, from_height: Int, to_height: Int)
  | doorway(from: Int, to: Int, lintel: Int)
  | crag(from: Int, to: Int, underside: Int)
  | brambles(from: Int, to: Int, roots: Int)
  | lantern(x: Int, y: Int)

Piece is Json

pub type Kind = flat | hill | doorway | crag | brambles | lantern

pub fn Piece.kind(self) -> Kind {
  match self {
    :flat(_, _, _) => :flat
    :hill(_, _, _, _) => :hill
    :doorway(_, _, _) => :doorway
    :crag(_, _, _) => :crag
    :brambles(_, _, _) => :brambles
    :lantern(_, _) => :lantern
  }
}

pub fn Piece.is_ground(self) -> Bool { self is :flat(_, _, _) | :hill(_, _, _, _) }

// The ends of the edge that its figures give: the top of ground, or the bottom of anything else.
pub fn Piece.left(self) -> Point {
  match self {
    :flat(x, _, y) | :doorway(x, _, y) | :crag(x, _, y) | :brambles(x, _, y) => Point { x, y }
    :hill(x, _, y, _) | :lantern(x, y) => Point { x, y }
  }
}

pub fn Piece.right(self) -> Point {
  match self {
    :flat(_, x, y) | :doorway(_, x, y) | :crag(_, x, y) | :brambles(_, x, y) => Point { x, y }
    :hill(_, x, _, y) | :lantern(x, y) => Point { x, y }
  }
}

// Only a hill takes its second height from `right`, and a lantern takes nothing from it.
pub fn Kind.between(self, left: Point, right: Point) -> Piece {
  match self {
    :flat => :flat(left.x, right.x, left.y)
    :hill => :hill(left.x, right.x, left.y, right.y)
    :doorway => :doorway(left.x, right.x, left.y)
    :crag => :crag(left.x, right.x, left.y)
    :brambles => :brambles(left.x, right.x, left.y)
    :lantern => :lantern(left.x, left.y)
  }
}

// A piece to start from, which suits level ground at 100.
pub table sample(kind: Kind) -> Piece {
  :flat     => :flat(210, 270, 100)
  :hill     => :hill(210, 270, 100, 130)
  :doorway  => :doorway(210, 270, 150)
  :crag     => :crag(210, 270, 150)
  :brambles => :brambles(210, 270, 100)
  :lantern  => :lantern(240, 125)
}
