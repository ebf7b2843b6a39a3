// Turns a pointer on a canvas into a gesture on the belt.
import ../rules/belt
import ../rules/line { Point, nearest }
import ../state/bench
import ../state/hand

// Where a canvas shows the scroll: the point at its bottom left corner, and its width in units.
pub data Viewport { left: F64, bottom: F64, width: F64 }

fn Viewport.point_of(self, event: PointerEvent) -> Point {
  scale = @width / event.width
  Point {
    x: nearest(@left + event.x * scale),
    y: nearest(@bottom + (event.height - event.y) * scale),
  }
}

fn press(viewport: Viewport, event: PointerEvent) {
  at = viewport.point_of(event)
  if event.button != 0 or not (-15 <= at.y <= belt.height + 15) { return }
  pixels = if event.touch { 16.0 } else { 10.0 }
  hand.press(event.id, at, pixels * viewport.width / event.width)
}

// Makes the canvas inside it one that can be drawn on. Land is shaped only where one lap is in
// front.
pub view Drawable(viewport: Viewport, is_ink_only: Bool = false, children: view()) {
  <div
    class="drawable {hand.tool.name}"
    class.placing={bench.is_shaping and bench.tool != :arrange}
    class.arranging={bench.is_shaping and bench.tool == :arrange}
    on.pointerdown={if not (is_ink_only and bench.is_shaping) { press(viewport, event) }}
    on.pointermove={hand.move(event.id, viewport.point_of(event))}
    on.pointerup={hand.release(event.id)}
    on.pointercancel={hand.interrupt(event.id)}
  >
    children()
  </div>
}
