// What the viewer has chosen, and what they've asked for since the last frame.
import shading { Vec2, saturate, vec2 }
import ../rules/brush { Brush }
import ../stroke { Pointer }
import ../world { Request, Speed }
import ./grip { Grip }

// A key that's held repeats less often than a held pointer dabs.
const dabs_per_key = 3

// One at most is open.
pub type Booklet = guide | almanac

pub var chosen_brush = Brush.sunshine

pub var speed: Speed = if Window.matches_media("(prefers-reduced-motion: reduce)") {
  :paused
} else {
  :gentle
}

pub var booklet: Booklet? = none
pub var shows_ghosts = true
var grip = Grip()
var aim = vec2(0.5, 0.65)
var requests: List<Request> = []

pub fn ask(request: Request) { @requests.push(request) }

pub fn take_requests() -> List<Request> { replace(edit @requests, []) }

pub fn open(chosen: Booklet) { @booklet = chosen }

pub fn close_booklet() { @booklet = none }

pub fn choose_brush(chosen: Brush) {
  @chosen_brush = chosen
  ask(:load_brush(chosen))
}

pub fn toggle_ghosts() {
  @shows_ghosts = not @shows_ghosts
  ask(:show_ghosts(@shows_ghosts))
}

// Choosing a speed a second time goes back to the usual one.
pub fn toggle_speed(chosen: Speed) {
  @speed = if @speed == chosen { :gentle } else { chosen }
}

pub fn press(event: PointerEvent) {
  @grip.press(event)
  move(event)
}

pub fn move(event: PointerEvent) {
  if not @grip.hears(event) { return }
  @aim = vec2(F32(event.x / max(event.width, 1.0)), F32(event.y / max(event.height, 1.0)))
  ask(:point(Pointer { uv: @aim, is_pressed: @grip.is_held() }))
}

pub fn lift(event: PointerEvent) {
  @grip.release(event)
  move(event)
}

// A finger leaves as soon as it lifts, so the elk that it tapped stays watched.
pub fn leave(event: PointerEvent) {
  if not @grip.hears(event) { return }
  @grip.release(event)
  ask(:stop_pointing)
  if not event.touch { ask(:stop_watching) }
}

// With Ctrl, it's a pinch or a zoom. Otherwise the browser mustn't act on it too, since it may take
// a sideways swipe for Back, and the valley would be lost.
pub fn turn_wheel(event: PointerEvent) {
  claim if event.ctrl {
    ask never called and keep_from_browser never called
  } else {
    ask called and keep_from_browser called
  }

  if event.ctrl { return }
  keep_from_browser(event)
  ask(:wind_by(F32(event.dx + event.dy) / 40))
}

// A claim can name this call, though it can't name the method.
fn keep_from_browser(event: PointerEvent) { event.prevent_default() }

// `shift` is a share of the view's width and height.
pub fn nudge_brush(shift: Vec2) {
  @aim = (@aim + shift).map(saturate)
  ask(:point(Pointer { uv: @aim, is_pressed: @grip.is_held() }))
}

// The brush lifts again at once, since a key that's let go in another window is never reported.
pub fn tap_brush() {
  for _ in 0..dabs_per_key {
    for is_pressed in [true, false] { ask(:point(Pointer { uv: @aim, is_pressed })) }
  }
}
