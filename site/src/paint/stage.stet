// The picture of the theater, put together from the back to the front.
import ./distance
import ./ink
import ./land
import ./lanterns
import ./papers { papers_for }
import ./pen { Pen, rectangle }
import ./playhouse { apron, opening, side }
import ../rules/belt { Belt }
import ./puppet
import ../rules/journey { Journey }
import ../rules/pose { Pose }
import ../rules/scene { Scene }

// The walker keeps to this mark, measured from the left of the opening, while the scroll goes by.
pub const mark = 190.0

pub fn paint(pen: Pen, played: Scene, inked: Belt, walked: Journey, posed: Pose, scrolled: F64) {
  papers = papers_for(played.backdrop)
  (left, right) = (scrolled - mark, scrolled - mark + opening)
  pen.at(side, apron, () => {
    pen.inside([rectangle(0.0, 0.0, opening, F64(belt.height))], () => {
      distance.paint(pen, played.backdrop, left, opening)
      pen.at(-left, 0.0, () => {
        land.paint_behind(pen, played.land, left, right)
        lanterns.paint_all(pen, played.land, walked, scrolled)
        puppet.paint(pen, posed)
      })

      distance.paint_waves(pen, papers, left * 1.3, opening, 16.0)
      pen.at(-left, 0.0, () => {
        land.paint_solid(pen, played.land, papers, left, right)
        ink.paint_belt(pen, left, right)
        ink.paint(pen, inked, left, right)
        puppet.paint_confetti(pen, posed)
      })
    })
  })

  lap = scrolled.to_int_clamped() / belt.length
  playhouse.paint(pen, scrolled, "Lap {lap + 1} of {played.land.laps}")
  for i, lantern in played.land.lanterns {
    is_lit = F64(lantern.x) <= scrolled and walked.lights(lantern)
    lanterns.paint(pen, 56.0 + 26.0 * F64(i), 34.0, is_lit)
  }
}

// One whole lap at a glance, as it lies on the scroll.
pub fn paint_lap(pen: Pen, played: Scene, inked: Belt, walked: Journey, lap: Int) {
  papers = papers_for(played.backdrop)
  width = F64(belt.length)
  left = F64(lap) * width
  pen.wash(0.0, 0.0, width, F64(belt.height), papers.horizon, papers.sky)
  distance.paint_waves(pen, papers, left, width, 20.0)
  pen.at(-left, 0.0, () => {
    land.paint_behind(pen, played.land, left, left + width)
    lanterns.paint_all(pen, played.land, walked, left + width)
    land.paint_solid(pen, played.land, papers, left, left + width)
    ink.paint(pen, inked, left, left + width, weight: 5.0)
  })
}
