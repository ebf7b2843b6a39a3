// The long painted scroll that passes behind the belt.
import ./belt
import ./line { Line, Point }
import ./piece { Piece }
import ./walker { Material, Solid, fine }

// The ground goes down, and gatehouses and crags go up, further than anyone can see or walk.
const bedrock = -100
const sky = 400
pub const bramble_height = 18

// He can be home anywhere in this much of the end of the last lap.
pub const garden = 50

// A solid shape, which fills everything from `bottom` up to its top edge.
pub data Block { top: Line, bottom: Int, material: Material }

pub fn Block.left(self) -> Int { @top.left.x }
pub fn Block.right(self) -> Int { @top.right.x }

pub fn Block.solid_at(self, x: Int) -> Solid? {
  // It's solid all the way from its bottom to its top edge, and he can't stand on brambles.
  claim (result is not none) == (@top.left.x <= x <= @top.right.x)
  claim if result is some(solid) and @top.solid_at(x, @material) is some(outline) {
    solid.top == outline.top
      and solid.behind == outline.behind
      and solid.bottom == min(@bottom * fine, outline.bottom)
      and solid.is_gentle == (line.is_walkable(@top) and @material != :brambles)
      and solid.material == @material
  }

  edge = try @top.solid_at(x, @material)
  Solid {
    ..edge,
    bottom: min(@bottom * fine, edge.bottom),
    is_gentle: edge.is_gentle and @material != :brambles,
  }
}

// The blocks and the lanterns are made from the pieces, and measured along the whole scroll.
pub data Landscape {
  laps: Int,
  pieces: List<List<Piece>>,
  blocks: List<Block> = [],
  lanterns: List<Point> = [],
} where laps > 0

pub fn Landscape.new(laps: [List<Piece>]) -> Landscape {
  var landscape = Landscape { laps: laps.size, pieces: laps }
  for lap, pieces in laps {
    for piece in pieces { landscape.add(piece, lap * belt.length) }
  }

  landscape
}

fn Landscape.add(edit self, piece: Piece, start: Int) {
  (from, to, from_height, to_height, bottom, material) = match piece {
    :flat(a, b, height) => (a, b, height, height, bedrock, Material.ground)
    :hill(a, b, first, last) => (a, b, first, last, bedrock, Material.ground)
    :doorway(a, b, lintel) => (a, b, sky, sky, lintel, Material.doorway)
    :crag(a, b, underside) => (a, b, sky, sky, underside, Material.crag)
    :brambles(a, b, roots) => {
      (a, b, roots + bramble_height, roots + bramble_height, roots, Material.brambles)
    }
    :lantern(x, y) => return @lanterns.push(Point { x: start + x, y })
  }

  top = Line(Point { x: start + from, y: from_height }, Point { x: start + to, y: to_height })
  @blocks.push(Block { top, bottom, material })
}

// A lantern at the very end of a lap still belongs to that lap, and not to the next.
pub fn Landscape.lanterns_on(self, lap: Int) -> List<Point> {
  @pieces[lap]
    .filter(piece => piece.kind() == :lantern)
    .map(piece => piece.left().moved(lap * belt.length, 0))
}

// The first and the last x at which he can be home.
pub fn Landscape.home(self) -> Int { @laps * belt.length - garden }
pub fn Landscape.end(self) -> Int { @laps * belt.length - 1 }

pub fn Landscape.solids_at(self, x: Int) -> List<Solid> {
  claim every block in @blocks {
    if block.solid_at(x) is some(solid) { result.has(solid) }
  }

  claim every solid in result { @blocks.any(block => block.solid_at(x) == solid) }

  @blocks.filter_map(block => block.solid_at(x))
}

// The height of the ground at x. It's none over a ravine.
pub fn Landscape.ground_in_hundredths(self, x: Int) -> Int? {
  @solids_at(x).filter(solid => solid.material == :ground).map(solid => solid.top).max()
}

pub fn Landscape.ground_in_units(self, x: Int) -> Int? {
  @ground_in_hundredths(x).map(top => top / fine)
}

// The height of the level ground that his cottage stands on.
pub fn Landscape.doorstep(self) -> Int {
  @ground_in_units(@end()) else panic("every cottage stands on level ground")
}

// The ends of each stretch of ground, which is where a line is most often wanted.
pub fn Landscape.corners(self) -> List<Point> {
  @blocks
    .filter(block => block.material == :ground)
    .flat_map(block => [block.top.left, block.top.right])
    .filter(corner => 0 < corner.x < @home() and corner.x % belt.length != 0)
}
