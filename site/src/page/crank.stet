// The crank that winds the painting past. A slider and the arrow keys do the same job.
import math { pi, tau }
import ./controls
import ./grip { Grip }

const columns_per_turn = 12.0

pub view Crank(center: F32) {
  var grip = Grip()
  var held_angle = 0.0

  fn take_hold(event: PointerEvent) {
    @grip.press(event)
    if @grip.hears(event) { @held_angle = angle_of(event) }
  }

  fn turn(event: PointerEvent) {
    if not (@grip.is_held() and @grip.hears(event)) { return }
    shortest_turn = (angle_of(event) - @held_angle + pi).floor_mod(tau) - pi
    @held_angle = angle_of(event)
    controls.ask(:wind_by(F32(shortest_turn / tau * columns_per_turn)))
  }

  <svg
    class="crank"
    viewBox="-50 -50 100 100"
    role="img"
    aria-label="Crank"
    data-tip="Turn to wind the valley past"
    on.pointerdown={take_hold(event)}
    on.pointermove={turn(event)}
    on.pointerup={@grip.release(event)}
    on.pointercancel={@grip.release(event)}
  >
    <circle class="well" r="48"/>
    <g transform="rotate({F64(center) / columns_per_turn * 360.0})">
      <circle class="teeth" r="36"/>
      <circle class="rim" r="32"/>
      for spoke in 0..5 {
        <path class="spoke" d="M0 0 C 10 -14, 20 10, 32 0" transform="rotate({spoke * 72 + 36})"/>
      }
      <path class="arm" d="M0 0 H 36"/>
      <circle class="hub" r="7"/>
      <circle class="knob" cx="36" r="11"/>
    </g>
  </svg>
}

fn angle_of(event: PointerEvent) -> F64 {
  (event.y - event.height / 2.0).atan2(event.x - event.width / 2.0)
}
