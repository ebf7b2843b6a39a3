// The long painted scroll that passes behind the belt.
import ./belt
import ./feature { Feature }
import ./line { Line, Point }
import ./walker { Material, Piece, fine }

// The ground goes down, and gatehouses and crags go up, further than anyone can see or walk.
const bedrock = -100
const sky = 400
pub const bramble_height = 18

// He can be home anywhere in this much of the end of the last lap.
pub const garden = 50

// A solid shape, which fills everything from `bottom` up to its top edge.
pub data Block { top: Line, bottom: Int, material: Material }

pub fn Block.left(self) -> Int { @top.left.x }
pub fn Block.right(self) -> Int { @top.right.x }

pub fn Block.piece_at(self, x: Int) -> Piece? {
  // It's solid all the way from its bottom to its top edge, and he can't stand on brambles.
  claim (result is not none) == (@top.left.x <= x <= @top.right.x)
  claim if result is some(piece) and @top.piece_at(x, @material) is some(outline) {
    piece.top == outline.top
      and piece.behind == outline.behind
      and piece.bottom == min(@bottom * fine, outline.bottom)
      and piece.is_gentle == (line.is_walkable(@top) and @material != :brambles)
      and piece.material == @material
  }

  edge = try @top.piece_at(x, @material)
  Piece {
    ..edge,
    bottom: min(@bottom * fine, edge.bottom),
    is_gentle: edge.is_gentle and @material != :brambles,
  }
}

// The blocks and the lanterns are made from the features, and measured along the whole scroll.
pub data Landscape {
  laps: Int,
  features: List<List<Feature>>,
  blocks: List<Block> = [],
  lanterns: List<Point> = [],
} where laps > 0

pub fn Landscape.new(laps: [List<Feature>]) -> Landscape {
  var landscape = Landscape { laps: laps.size, features: laps }
  for lap, features in laps {
    for feature in features { landscape.add(feature, lap * belt.length) }
  }

  landscape
}

fn Landscape.add(edit self, feature: Feature, start: Int) {
  (from, to, from_height, to_height, bottom, material) = match feature {
    :flat(a, b, height) => (a, b, height, height, bedrock, Material.ground)
    :hill(a, b, first, last) => (a, b, first, last, bedrock, Material.ground)
    :doorway(a, b, lintel) => (a, b, sky, sky, lintel, Material.doorway)
    :crag(a, b, underside) => (a, b, sky, sky, underside, Material.crag)
    :brambles(a, b, roots) => {
      (a, b, roots + bramble_height, roots + bramble_height, roots, Material.brambles)
    }
    :lantern(x, y) => return @lanterns.push(Point { x: start + x, y })
  }

  top = Line(Point { x: start + from, y: from_height }, Point { x: start + to, y: to_height })
  @blocks.push(Block { top, bottom, material })
}

// A lantern at the very end of a lap still belongs to that lap, and not to the next.
pub fn Landscape.lanterns_on(self, lap: Int) -> List<Point> {
  @features[lap]
    .filter(piece => piece.kind() == :lantern)
    .map(piece => piece.left().moved(lap * belt.length, 0))
}

// The first and the last x at which he can be home.
pub fn Landscape.home(self) -> Int { @laps * belt.length - garden }
pub fn Landscape.end(self) -> Int { @laps * belt.length - 1 }

pub fn Landscape.pieces_at(self, x: Int) -> List<Piece> {
  claim every block in @blocks {
    if block.piece_at(x) is some(piece) { result.has(piece) }
  }

  claim every piece in result { @blocks.any(block => block.piece_at(x) == piece) }

  @blocks.filter_map(block => block.piece_at(x))
}

// The height of the ground at x, in hundredths. It's none over a ravine.
pub fn Landscape.surface_at(self, x: Int) -> Int? {
  @pieces_at(x).filter(piece => piece.material == :ground).map(piece => piece.top).max()
}

// The same, in whole units.
pub fn Landscape.ground_at(self, x: Int) -> Int? { @surface_at(x).map(top => top / fine) }

// The height of the level ground that his cottage stands on.
pub fn Landscape.doorstep(self) -> Int {
  @ground_at(@end()) else panic("every cottage stands on level ground")
}

// The ends of each stretch of ground, which is where a line is most often wanted.
pub fn Landscape.corners(self) -> List<Point> {
  @blocks
    .filter(block => block.material == :ground)
    .flat_map(block => [block.top.left, block.top.right])
    .filter(corner => 0 < corner.x < @home() and corner.x % belt.length != 0)
}
