// The light table, on which every lap is traced in its own color and stacked on the others.
import ./ink
import ./land { blocks_between, outline_of, paint_brambles }
import ./lanterns
import ./pen { Pen, spot }
import ./puppet
import ../rules/belt { Belt, Stroke }
import ../rules/journey { Journey }
import ../rules/landscape { Block, Landscape }
import ../rules/line { Point }
import ../rules/pose { Pose }
import ../rules/tags
import ../rules/walker { fine }

// A little of the belt shows again beyond each side of the seam, so that a line can be drawn over
// it.
pub const margin = 40.0
pub const rim = 15.0
pub const grid = 30
pub const width = length + 2.0 * margin
pub const height = top + 2.0 * rim

const length = F64(belt.length)
const top = F64(belt.height)
const paper = "#fdf6e3"

pub table lap_color(lap: Int) -> Literal {
  0    => "#2f8f4e"
  1    => "#2f6fd0"
  2    => "#d97a00"
  3    => "#a347c4"
  else => "#566173"
}

// If a lap is `in_front`, the others are only faint.
pub fn paint(pen: Pen, land: Landscape, walked: Journey, ending: Pose, in_front: Int?) {
  pen.box(0.0, 0.0, width, height, paper)
  pen.at(margin, rim, () => {
    paint_grid(pen)
    each_lap(pen, land, in_front, lap => paint_hatching(pen, land, lap))
    each_lap(pen, land, in_front, lap => {
      for block in blocks_of(land, lap) { paint_edges(pen, land, block, lap) }
      for tag in tags.tags_on(land, lap) { paint_number(pen, tag.moved(lap * belt.length, 0), lap) }
    })

    each_lap(pen, land, in_front, lap => {
      if lap == in_front { paint_headroom(pen, walked, lap) }
      paint_way(pen, land, walked, lap)
      if lap == land.laps - 1 { paint_doorstep(pen, land, lap) }
      if lap == walked.last_lap() { paint_ending(pen, ending, lap, walked.is_home()) }
    })

    paint_margins(pen)
  })
}

// Slides each lap back under the belt in turn. It's done a layer at a time, so that one lap's land
// can't bury another's lines.
fn each_lap(pen: Pen, land: Landscape, in_front: Int?, paint_layer: fn(Int)) {
  for lap in 0..land.laps {
    opacity = if (in_front else lap) == lap { 1.0 } else { 0.22 }
    pen.at(-F64(lap) * length, 0.0, () => pen.faded(opacity, () => paint_layer(lap)))
  }
}

fn blocks_of(land: Landscape, lap: Int) -> List<Block> {
  blocks_between(land, F64(lap) * length - margin, F64(lap + 1) * length + margin)
}

// What lies on top of the laps: an answer in pencil, the ink, and the keyboard's nib.
pub fn paint_marks(pen: Pen, penciled: [Stroke], inked: Belt, nib: Point?) {
  (left, right) = (-margin, length + margin)
  pen.at(margin, rim, () => {
    ink.pencil(pen, penciled, left, right)
    ink.paint(pen, inked, left, right)
    ink.annotate(pen, inked, left, right)
    if nib.map(spot) is some((x, y)) {
      pen.ring(x, y, 7.0, "#111111", 1.2)
      pen.line([(x - 12.0, y), (x + 12.0, y)], "#111111", 0.8)
      pen.line([(x, y - 12.0), (x, y + 12.0)], "#111111", 0.8)
    }
  })
}

fn paint_grid(pen: Pen) {
  for x in -grid..=belt.length + grid by grid {
    pen.line([(F64(x), 0.0), (F64(x), top)], "#ece2c8", 0.6)
  }

  for y in 0..=belt.height by grid {
    pen.line([(-margin, F64(y)), (length + margin, F64(y))], "#ece2c8", 0.6)
  }
}

fn paint_margins(pen: Pen) {
  for x in [-margin, length] { pen.box(x, 0.0, margin, top, "rgb(235 224 196 / 0.6)") }
  for x in [0.0, length] { pen.dashes([(x, 0.0), (x, top)], "#8d7a55", 1.0, 5.0, 4.0) }
  for y in [-rim, top] {
    pen.box(-margin, y, width, rim, "#e2d3ab")
    for x in -34..520 by 20 { pen.box(F64(x), y + 4.5, 8.0, 6.0, "#a08d63", radius: 1.5) }
  }
}

fn paint_way(pen: Pen, land: Landscape, walked: Journey, lap: Int) {
  color = lap_color(lap)

  // Each lap's dots are offset from the others', so that all of them show where the paths agree.
  for x in lap * belt.length + 3 * lap..min((lap + 1) * belt.length, walked.path.size) by 3
      * land.laps {
    pen.disc(F64(x), F64(walked.path[x].feet / fine) + 4.0, 1.3, color)
  }

  for lantern in land.lanterns_on(lap) {
    (x, y) = spot(lantern)
    lanterns.paint(pen, x, y, is_lit: walked.lights(lantern))
    pen.ring(x, y, 8.5, color, 1.8)
  }
}

// The laps' stripes take turns, so it's plain which of them have land at any spot.
fn paint_hatching(pen: Pen, land: Landscape, lap: Int) {
  (start, color) = (F64(lap) * length, lap_color(lap))
  solids = blocks_of(land, lap).filter(block => block.material != :brambles)
  pen.inside(solids.map(outline_of), () => {
    pen.faded(0.08, () => pen.box(start - margin, 0.0, width, top, color))
    pen.faded(0.28, () => {
      for x in -320 + 4 * lap..520 by 4 * land.laps {
        pen.line([(start + F64(x), 0.0), (start + F64(x) + top, top)], color, 1.1)
      }
    })
  })
}

fn paint_edges(pen: Pen, land: Landscape, block: Block, lap: Int) {
  color = lap_color(lap)
  (left, right) = (spot(block.top.left), spot(block.top.right))
  match block.material {
    :brambles => paint_brambles(pen, block, color)
    :ground => {
      before = min(F64(land.ground_in_units(block.left() - 1) else 0), left.1)
      after = min(F64(land.ground_in_units(block.right() + 1) else 0), right.1)
      pen.line([(left.0, before), left, right, (right.0, after)], color, 1.8)
    }
    :doorway | :crag | :ink => {
      lintel = F64(block.bottom)
      pen.line([left, (left.0, lintel), (right.0, lintel), right], color, 1.8)
    }
  }
}

fn paint_number(pen: Pen, at: Point, lap: Int) {
  (x, y) = spot(at)
  pen.disc(x, y, 6.5, lap_color(lap))
  pen.label("{lap + 1}", x, y - 0.6, 10.0, "#ffffff")
}

// The band that his feet have to be in for him to be home, with its name under it.
fn paint_doorstep(pen: Pen, land: Landscape, lap: Int) {
  (left, floor) = (F64(land.home()), F64(land.doorstep()))
  stretch = F64(land.end() - land.home())
  pen.box(left, floor, stretch, F64(walker.highest_step), lap_color(lap))

  middle = left + stretch / 2.0
  pen.box(middle - 17.0, floor - F64(tags.name_depth), 34.0, 13.0, lap_color(lap), radius: 6.5)
  pen.label("Home", middle, floor - 10.0, 9.5, "#ffffff")
}

// The band that his body sweeps through, which has to be kept clear of ink.
fn paint_headroom(pen: Pen, walked: Journey, lap: Int) {
  start = lap * belt.length
  strides = min(belt.length, walked.path.size - start)
  feet = List.filled_by(max(strides, 0), i => {
    (F64(start + i), F64(walked.path[start + i].feet) / F64(fine))
  })

  hat = feet.reversed().map(((x, y)) => (x, y + F64(walker.height)))
  pen.shape(feet + hat, "rgb(255 200 40 / 0.22)")
}

// He is drawn where he ends up, or as low as can be seen if he falls out of the picture.
fn paint_ending(pen: Pen, ending: Pose, lap: Int, is_home: Bool) {
  shown = Pose { ..ending, y: max(ending.y, 8.0) }
  if not is_home {
    pen.disc(shown.x, shown.y + 18.0, 25.0, "rgb(255 255 255 / 0.6)")
    pen.ring(shown.x, shown.y + 18.0, 25.0, lap_color(lap), 1.5)
  }

  puppet.paint(pen, shown)
}
