// The picture of the theater, put together from the back to the front.
import ./distance
import ./ink
import ./land
import ./lanterns
import ./papers { papers_for }
import ./pen { Pen, rectangle }
import ./playhouse { apron, opening, side }
import ../rules/belt { Belt }
import ./puppet
import ../rules/journey { Journey }
import ../rules/pose { Pose }
import ../rules/scene { Scene }

// The walker keeps to this mark, measured from the left of the opening, while the scroll goes by.
pub const mark = 190.0

pub fn paint(pen: Pen, played: Scene, inked: Belt, walked: Journey, posed: Pose, scrolled: F64) {
  papers = papers_for(played.backdrop)
  (left, right) = (scrolled - mark, scrolled - mark + opening)
  pen.at(side, apron, () => {
    pen.inside([rectangle(0.0, 0.0, opening, F64(belt.height))], () => {
      distance.paint(pen, played.backdrop, left, opening)
      pen.at(-left, 0.0, () => {
        land.paint_behind(pen, played.land, left, right)
        lanterns.paint_all(pen, played.land, walked, scrolled)
        puppet.paint(pen, posed)
      })

      distance.paint_waves(pen, papers, left * 1.3, opening, 16.0)
      pen.at(-left, 0.0, () => {
        land.paint_solid(pen, played.land, papers, left, right)
        ink.paint_belt(pen, left, right)
        ink.paint(pen, inked, left, right)
        puppet.paint_confetti(pen, posed)
      })
    })
  })

  lap = scrolled.to_int_clamped() / belt.length
  playhouse.paint(pen, scrolled, "Lap {lap + 1} of {played.land.laps}")
  paint_tally(pen, played.land.lanterns.map(at => F64(at.x) <= scrolled and walked.lights(at)))
}

// The apron has room for a row of six lanterns. More than that are given as a count.
fn paint_tally(pen: Pen, are_lit: [Bool]) {
  if are_lit.size <= 6 {
    for i, is_lit in are_lit { lanterns.paint(pen, 56.0 + 26.0 * F64(i), 34.0, is_lit) }
    return
  }

  lit = are_lit.count(is_lit => is_lit)
  lanterns.paint(pen, 82.0, 34.0, is_lit: lit > 0)
  pen.label("{lit} of {are_lit.size}", 128.0, 33.0, 15.0, "#f6e9c9")
}

// One whole lap at a glance, as it lies on the scroll.
pub fn paint_lap(pen: Pen, played: Scene, inked: Belt, walked: Journey, lap: Int) {
  papers = papers_for(played.backdrop)
  width = F64(belt.length)
  pen.wash(0.0, 0.0, width, F64(belt.height), papers.horizon, papers.sky)
  paint_foreground(pen, played, inked, walked, lap)
}

fn paint_foreground(pen: Pen, played: Scene, inked: Belt, walked: Journey, lap: Int) {
  papers = papers_for(played.backdrop)
  width = F64(belt.length)
  left = F64(lap) * width
  distance.paint_waves(pen, papers, left, width, 20.0)
  pen.at(-left, 0.0, () => {
    land.paint_behind(pen, played.land, left, left + width)
    lanterns.paint_all(pen, played.land, walked, left + width)
    land.paint_solid(pen, played.land, papers, left, left + width)
    ink.paint(pen, inked, left, left + width, weight: 5.0)
  })
}

pub const poster_width = F64(belt.length)
pub const poster_height = F64(belt.height) + strip_height

// The strip has room for five laps.
const strip_scale = 0.19
const strip_height = 64.0

// A scene's picture on the shelf: its first lap, over a strip of them all.
pub fn paint_poster(pen: Pen, played: Scene, inked: Belt, walked: Journey) {
  frame = [rectangle(0.0, 0.0, poster_width, F64(belt.height))]
  pen.at(0.0, strip_height, () => pen.inside(frame, () => {
    distance.paint(pen, played.backdrop, 0.0, poster_width)
    paint_foreground(pen, played, inked, walked, 0)
  }))

  pen.box(0.0, 0.0, poster_width, strip_height, "#3b2119")
  pitch = poster_width * strip_scale + 3.0
  for lap in 0..played.land.laps {
    x = (poster_width - pitch * F64(played.land.laps) + 3.0) / 2.0 + pitch * F64(lap)
    pen.at(x, 6.0, () => pen.stretched(strip_scale, strip_scale, () => {
      pen.inside(frame, () => paint_lap(pen, played, inked, walked, lap))
    }))
  }
}
