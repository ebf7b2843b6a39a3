// The sky, the hills and the water. None of it can be walked on, and it slides by more slowly than
// the land. Each function fills from 0 to `width`, while `scrolled` units of land have gone by.
import ./papers { Papers, papers_for }
import ./pen { Pen, scatter, under_curve }
import ../rules/belt
import ../rules/line { nearest }
import ../rules/scene { Backdrop }

const top = F64(belt.height)
const thread = "rgb(60 40 40 / 0.3)"

pub fn paint(pen: Pen, backdrop: Backdrop, scrolled: F64, width: F64) {
  papers = papers_for(backdrop)
  pen.wash(0.0, 0.0, width, top, papers.horizon, papers.sky)
  if backdrop is :night | :dusk { paint_stars(pen, width) }
  paint_sun(pen, papers, width * 0.74, scrolled, has_rays: backdrop is not :night)
  cloud = if backdrop == :night { "#6672a8" } else { "#fffaf0" }
  each_prop(scrolled * 0.15, width, 190.0, (x, seed) => paint_cloud(pen, x, seed, scrolled, cloud))

  far = scrolled * 0.25
  pen.cutout([under_curve(0.0, width, x => 138.0 + 1.5 * ridge(x + far))], papers.far_hills)
  near = scrolled * 0.5
  each_prop(near, width, 46.0, (x, seed) => {
    pen.at(x, 92.0 + ridge(x + near + 900.0), () => paint_tree(pen, seed, papers.near_hills))
  })

  pen.cutout([under_curve(0.0, width, x => 96.0 + ridge(x + near + 900.0))], papers.near_hills)
  pen.wash(0.0, 0.0, width, 90.0, "rgb(25 25 60 / 0.4)", "rgb(25 25 60 / 0)")
  pen.faded(0.7, () => paint_waves(pen, papers, -scrolled * 0.6, width, 24.0))
}

pub fn paint_waves(pen: Pen, papers: Papers, scrolled: F64, width: F64, height: F64) {
  waves = under_curve(0.0, width, x => height - 6.0 * ((x + scrolled) / 9.0).sin().abs())
  pen.cutout([waves], papers.water)
  pen.line(waves, "rgb(255 255 255 / 0.6)", 1.0)
}

fn ridge(x: F64) -> F64 { 16.0 * (x / 83.0).sin() + 8.0 * (x / 37.0 + 1.0).sin() }

// Finds the props that are in view, of an endless row that are about `spacing` apart.
fn each_prop(scrolled: F64, width: F64, spacing: F64, paint_prop: fn(F64, Int)) {
  for seed in nearest(scrolled / spacing) - 2..=nearest((scrolled + width) / spacing) {
    paint_prop((F64(seed) + 0.55 * scatter(seed)) * spacing - scrolled, seed)
  }
}

fn paint_stars(pen: Pen, width: F64) {
  for seed in 1..50 {
    (x, y) = (scatter(seed) * width, top - scatter(seed + 70) * 110.0)
    pen.disc(x, y, 0.5 + scatter(seed + 140), "rgb(255 248 220 / 0.8)")
  }
}

fn paint_sun(pen: Pen, papers: Papers, x: F64, scrolled: F64, has_rays: Bool) {
  pen.line([(x, top), (x, 212.0)], thread, 0.6)
  pen.glow(x, 212.0, 70.0, 0.4)
  if has_rays {
    for ray in 0..14 {
      pen.at(x, 212.0, turn: F64(ray) * 0.4488 - scrolled / 300.0, () => {
        pen.shape([(-3.5, 19.0), (0.0, 28.0), (3.5, 19.0)], papers.sun)
      })
    }
  }

  pen.disc(x + 1.5, 211.0, 17.0, "rgb(30 15 40 / 0.12)")
  pen.disc(x, 212.0, 17.0, papers.sun)
}

// A cloud hangs on a thread, and swings as the crank turns.
fn paint_cloud(pen: Pen, x: F64, seed: Int, scrolled: F64, color: Str) {
  hang = 34.0 + 44.0 * scatter(seed + 31)
  pen.at(x, top, turn: 0.05 * (scrolled / 45.0 + F64(seed)).sin(), () => {
    pen.line([(0.0, 0.0), (0.0, 18.0 - hang)], thread, 0.6)
    pen.box(-30.0, -hang - 7.0, 62.0, 13.0, color, radius: 6.5)
    pen.disc(-12.0, 5.0 - hang, 10.0, color)
    pen.disc(5.0, 7.0 - hang, 13.0, color)
  })
}

fn paint_tree(pen: Pen, seed: Int, color: Str) {
  height = 20.0 + 16.0 * scatter(seed + 5)
  if scatter(seed + 9) < 0.5 {
    pen.cutout([[(-8.0, 0.0), (0.0, height + 6.0), (8.0, 0.0)]], color)
  } else {
    pen.box(-1.2, 0.0, 2.4, height - 8.0, color)
    pen.disc(0.0, height - 6.0, height * 0.3, color)
  }
}
