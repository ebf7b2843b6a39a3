// The handle, which is turned by dragging round its axle.
import math { pi, tau }
import ../rules/belt
import ../rules/line { nearest }
import ../state/show

const units_a_turn = F64(belt.length) / 3.0
const units_a_key = 20.0

// The hand that holds the crank. If it's let go without turning, that's a click.
data Grip { pointer: Int, angle: F64, turned: F64 = 0.0 }

fn angle_of(event: PointerEvent) -> F64 {
  (event.y - event.height / 2.0).atan2(event.x - event.width / 2.0)
}

fn press_key(event: KeyEvent) {
  match event.key {
    "ArrowRight" | "ArrowUp" => show.crank_by(units_a_key)
    "ArrowLeft" | "ArrowDown" => show.crank_by(-units_a_key)
    "Home" => show.rewind()
    "End" => show.crank_by(show.length)
    else => return
  }

  event.prevent_default()
}

pub view Crank() {
  var grip: Grip? = none

  fn turn(event: PointerEvent) {
    held = @grip else return
    if held.pointer != event.id { return }
    angle = angle_of(event)
    change = (angle - held.angle + pi).floor_mod(tau) - pi
    if held.turned == 0.0 and change.abs() < 0.2 { return }
    @grip = Grip { ..held, angle, turned: held.turned + change.abs() }
    show.crank_by(change / tau * units_a_turn)
  }

  fn let_go(event: PointerEvent) {
    held = @grip else return
    if held.pointer != event.id { return }
    @grip = none
    if held.turned == 0.0 { show.play_or_pause() }
  }

  <div
    class="crank"
    role="slider"
    tabindex="0"
    aria-label="Crank"
    aria-valuemin="0"
    aria-valuemax={nearest(show.length)}
    aria-valuenow={nearest(show.position)}
    on.pointerdown={
      if event.button == 0 { @grip = Grip { pointer: event.id, angle: angle_of(event) } }
    }
    on.pointermove={turn(event)}
    on.pointerup={let_go(event)}
    on.pointercancel={@grip = none}
    on.keydown={press_key(event)}
  >
    <Wheel degrees={show.position / units_a_turn * 360.0 - 40.0}/>
  </div>
}

view Wheel(degrees: F64) {
  <svg viewBox="-50 -50 100 100" aria-hidden="true">
    <circle r="40" fill="#2e1914" stroke="#8a6228" stroke-width="9"/>
    <g transform="rotate({degrees})" stroke="#e2b760" stroke-linecap="round">
      <circle r="40" fill="none" stroke-width="5"/>
      <circle r="45" fill="none" stroke-width="3" stroke-dasharray="4 5.42" stroke-linecap="butt"/>
      for spoke in 1..5 {
        <path d="M0 0Q20 -10 38 0" fill="none" stroke-width="3" transform="rotate({spoke * 72})"/>
      }
      <path d="M0 0H35" stroke-width="9"/>
      <circle r="8" fill="#8a6228" stroke-width="3"/>
      <circle cx="35" r="12" fill="#c8372d" stroke="#5d1418" stroke-width="2"/>
      <circle cx="35" r="4" fill="#f08a72" stroke="none"/>
    </g>
  </svg>
}
