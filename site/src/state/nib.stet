// A pointer that is worked from the keyboard.
import ./hand
import ../rules/belt
import ../rules/line { Point }

// No real pointer has this id.
const pointer = -100
const reach = 10.0
const overhang = 40

var at = Point { x: 240, y: 150 }
var is_in_use = false

pub live shown: Point? = if @is_in_use { @at } else { none }

pub fn press_key(event: KeyEvent) {
  if event.ctrl or event.alt or event.meta { return }
  step = if event.shift { 1 } else { 10 }
  match event.key {
    "ArrowLeft" => move_by(-step, 0)
    "ArrowRight" => move_by(step, 0)
    "ArrowUp" => move_by(0, step)
    "ArrowDown" => move_by(0, -step)
    "Enter" | " " => if not event.repeat { lower_or_lift() }
    else => return
  }

  @is_in_use = true
  event.prevent_default()
}

fn move_by(dx: Int, dy: Int) {
  @at = Point {
    x: (@at.x + dx).clamp(-overhang, belt.length + overhang),
    y: (@at.y + dy).clamp(0, belt.height),
  }

  hand.move(pointer, @at)
}

fn lower_or_lift() {
  if hand.is_busy { hand.release(pointer) } else { hand.press(pointer, @at, reach, is_exact: true) }
}

pub fn put_away() {
  hand.interrupt(pointer)
  @is_in_use = false
}
