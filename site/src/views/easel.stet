// A canvas that has one pixel for each of the screen's, so that thin lines stay sharp at any size.
import browser
import ../paint/pen { Pen, pen_for }
import ../rules/line { nearest }

pub data Surface { canvas: HTMLCanvasElement, pixels: Int }

// Wipes the canvas, and fits `width` by `height` units to it.
pub fn Surface.pen(self, width: F64, height: F64) -> Pen? {
  if @canvas.width != @pixels {
    @canvas.width = @pixels
    @canvas.height = nearest(F64(@pixels) * height / width)
  }

  pen_for(@canvas, width, height)
}

// The caller paints again whenever the surface's `pixels` changes. It's none while it's hidden.
pub view Easel(edit surface: Surface?, ...canvas) {
  fn measure(element: HTMLCanvasElement) {
    pixels = nearest(element.get_bounding_client_rect().width * window.device_pixel_ratio)
    @surface = if pixels > 0 { Surface { canvas: element, pixels } } else { none }
  }

  fn watch(element: HTMLCanvasElement) {
    measure(element)
    ResizeObserver(_ => measure(element)).observe(element)
  }

  <canvas ... on.mount={watch(element)}></canvas>
}
