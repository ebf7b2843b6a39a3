// The land that the walker meets, cut from paper. It's drawn from the same blocks that he walks on.
import ./papers { Papers }
import ./pen { Pen, Spot, rectangle, scatter, spot, under_curve }
import ../rules/belt
import ../rules/landscape { Block, Landscape }
import ../rules/line { nearest }

const stone = "#cbbfae"
const mortar = "#978a7c"

pub fn outline_of(block: Block) -> List<Spot> {
  (left, right) = (spot(block.top.left), spot(block.top.right))
  [(left.0, F64(block.bottom)), left, right, (right.0, F64(block.bottom))]
}

pub fn blocks_between(land: Landscape, left: F64, right: F64) -> List<Block> {
  land.blocks.filter(block => F64(block.right()) > left - 10.0 and F64(block.left()) < right + 10.0)
}

// What the walker passes in front of.
pub fn paint_behind(pen: Pen, land: Landscape, left: F64, right: F64) {
  for block in blocks_between(land, left, right) {
    if block.material is not :doorway | :crag { continue }
    floor = F64(floor_under(land, block))
    (from, to, lintel) = (F64(block.left()), F64(block.right()), F64(block.bottom))
    pen.wash(from, floor, to - from, lintel - floor, "rgb(50 30 40 / 0.35)", "rgb(40 20 35 / 0.8)")
    if block.material == :doorway {
      for x in [from, to - 6.0] { pen.box(x, floor, 6.0, lintel - floor, mortar) }
    } else {
      paint_pit_props(pen, from, to, floor, lintel)
    }
  }

  door = land.home() + 24
  pen.at(F64(door), F64(land.ground_in_units(door) else 0), () => paint_cottage(pen))
}

// The lowest ground under a gatehouse or a crag, or the stage's floor if it stands over a ravine.
fn floor_under(land: Landscape, roof: Block) -> Int {
  lowest = land.blocks
    .filter(
      block => block.material == :ground
        and block.left() < roof.right()
        and roof.left() < block.right()
    )
    .map(block => min(block.top.left.y, block.top.right.y))
    .min()
  min(lowest else 0, roof.bottom)
}

fn paint_pit_props(pen: Pen, from: F64, to: F64, floor: F64, roof: F64) {
  bays = ((to - from) / 50.0).ceil().to_int_clamped(1, 10)
  for post in 0..=bays {
    x = from + (to - from - 4.0) * F64(post) / F64(bays)
    pen.box(x, floor, 4.0, roof - floor, "#6e4a34")
  }
}

// What is solid.
pub fn paint_solid(pen: Pen, land: Landscape, papers: Papers, left: F64, right: F64) {
  blocks = blocks_between(land, left, right)
  for block in blocks {
    match block.material {
      :doorway => paint_gatehouse(pen, block)
      :crag => {
        paint_earth(pen, [block], papers, left, right)
        paint_boulders(pen, block)
      }
      :brambles => {
        pen.at(-0.8, 0.8, () => paint_brambles(pen, block, "#e9c9d6"))
        paint_brambles(pen, block, "#4a2340")
      }
      :ground | :ink => {}
    }
  }

  ground = blocks.filter(block => block.material == :ground)
  paint_earth(pen, ground, papers, left, right)
  for block in ground {
    paint_turf(pen, block, papers)
    paint_flowers(pen, block, papers)
  }
}

fn paint_earth(pen: Pen, blocks: [Block], papers: Papers, left: F64, right: F64) {
  outlines = blocks.map(outline_of)
  pen.cutout(outlines, papers.earth)
  pen.inside(outlines, () => {
    for layer in 1..8 {
      height = F64(layer) * 32.0
      stratum = under_curve(left.floor() - left.floor().floor_mod(4.0), right, x => {
        height + 5.0 * (x / 41.0 + height).sin() + 2.0 * (x / 13.0 + height).sin()
      })

      pen.shape(stratum, "rgb(45 20 25 / 0.06)")
    }

    for seed in nearest(left / 7.0) - 2..=nearest(right / 7.0) { paint_pebble(pen, seed) }
  })
}

fn paint_pebble(pen: Pen, seed: Int) {
  size = 1.5 + 3.5 * scatter(seed + 17).powi(3)
  pen.box(
    F64(seed) * 7.0,
    260.0 * scatter(seed),
    1.7 * size,
    size,
    "rgb(255 235 205 / 0.2)",
    radius: size,
  )
}

fn paint_boulders(pen: Pen, crag: Block) {
  pen.inside([outline_of(crag)], () => {
    for row in 0..(belt.height - crag.bottom).ceil_div(24) {
      for x in crag.left() - 17 * (row % 2)..crag.right() by 34 {
        shine = 0.05 + 0.17 * scatter(x + row)
        y = F64(crag.bottom + 6 + 24 * row)
        pen.box(F64(x) + 1.0, y, 32.0, 22.0, "rgb(255 230 205 / {shine})", radius: 8.0)
      }
    }
  })

  pen.box(F64(crag.left()), F64(crag.bottom), F64(crag.top.run()), 5.0, "#5a3626")
}

// The flowers are kept below the height of a step, so that they don't look like something in his
// way.
fn paint_flowers(pen: Pen, block: Block, papers: Papers) {
  for x in block.left() + 6..block.right() - 6 by 11 {
    if scatter(x) < 0.55 { continue }
    root = block.top.left.toward(block.top.right, F64(x - block.left()) / F64(block.top.run()))
    pen.at(F64(x), F64(root.y), () => {
      pen.line([(-2.0, 3.0), (0.0, -1.0), (1.5, 4.0)], papers.turf, 1.0)
      if scatter(x) > 0.8 {
        pen.disc(1.5, 4.5, 1.4, if x % 2 == 0 { "#fffaf0" } else { papers.sun })
      }
    })
  }
}

fn paint_turf(pen: Pen, block: Block, papers: Papers) {
  (left, right) = (spot(block.top.left), spot(block.top.right))
  teeth = max(block.top.run() / 5, 1)
  fringe = List.filled_by(teeth + 1, tooth => {
    share = F64(tooth) / F64(teeth)
    depth = if tooth % 2 == 0 { 5.0 } else { 7.0 + 3.0 * scatter(tooth) }
    (right.0 + (left.0 - right.0) * share, right.1 + (left.1 - right.1) * share - depth)
  })

  pen.shape(fringe + [left, right], papers.turf)
}

fn paint_gatehouse(pen: Pen, block: Block) {
  (from, to, lintel) = (F64(block.left()), F64(block.right()), F64(block.bottom))
  pen.cutout([outline_of(block)], stone)
  pen.inside([outline_of(block)], () => {
    for row in 0..(belt.height - block.bottom).ceil_div(10) {
      y = lintel + 10.0 * F64(row)
      pen.line([(from, y), (to, y)], mortar, 0.6)
      for brick in 0..block.top.run().ceil_div(16) {
        x = from + 16.0 * F64(brick) + 8.0 * F64(row % 2)
        pen.line([(x, y), (x, y + 10.0)], mortar, 0.6)
      }
    }
  })

  middle = (from + to) / 2.0
  pen.box(from, lintel, to - from, 6.0, "#6e4a34")
  if to - from > 14.0 {
    pen.box(middle - 5.0, lintel + 28.0, 10.0, 22.0, "#40303a", radius: 5.0)
  }
}

pub fn paint_brambles(pen: Pen, block: Block, color: Str) {
  (roots, tips) = (F64(block.bottom), F64(block.top.left.y))

  // The narrowest patch still has one bush.
  first = block.left() + min(5, block.top.run() / 2)
  for x in first..=max(block.right() - 4, first) by 7 {
    pen.at(F64(x), roots, () => {
      height = tips - roots
      lean = 6.0 * scatter(x) - 3.0
      pen.shape([(-5.0, 0.0), (-1.5, 7.0), (lean, height), (1.5, 7.0), (5.0, 0.0)], color)
      pen.line([(-5.0, 13.0), (0.0, 6.0), (5.0, 12.0)], color, 1.2)
      pen.disc(lean, 4.0 + 5.0 * scatter(x + 1), 1.4, "#e0455a")
    })
  }
}

fn paint_cottage(pen: Pen) {
  pen.cutout([rectangle(34.0, 50.0, 43.0, 80.0)], "#9a5a48")
  pen.cutout([rectangle(-18.0, 0.0, 54.0, 48.0)], "#fbf1dc")
  pen.cutout([[(-26.0, 46.0), (-6.0, 74.0), (42.0, 74.0), (62.0, 46.0)]], "#b8452f")
  pen.box(-11.0, -4.0, 22.0, 44.0, "#35635f", radius: 5.0)
  pen.glow(33.0, 26.0, 26.0, 0.6)
  pen.box(24.0, 17.0, 18.0, 18.0, "#ffcf5e")
  pen.line([(33.0, 17.0), (33.0, 35.0)], "#6e4a34", 1.2)
  pen.line([(24.0, 26.0), (42.0, 26.0)], "#6e4a34", 1.2)
}
