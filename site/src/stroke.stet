// Turns a pointer's moves into dabs, and cuts them off at the painting's edges. Places here run
// from (0, 0) to (1, 1) across the view.
import shading { Vec2, vec2 }

// A moving brush dabs this often in a patch's width, so that a quick stroke leaves no gaps.
const dabs_per_unit: F32 = 4

// This bounds the work of one move, since a thin window's view can be any height. Only a painting
// that's over five times as high as it's wide has room for more, and there the dabs spread out.
const most_dabs_per_move = 300

// One that's pressed can go beyond the view.
pub data Pointer { uv: Vec2, is_pressed: Bool }

pub fn Pointer.is_pressed_in_view(self) -> Bool { @is_pressed and is_in_view(@uv) }

pub fn is_in_view(uv: Vec2) -> Bool { 0 <= uv.x <= 1 and 0 <= uv.y <= 1 }

// Where the brush dabs as the pointer goes from one place to the next. `view_size` is in patches'
// widths.
pub fn dabs_between(before: Pointer?, now: Pointer, view_size: Vec2) -> List<Vec2> {
  claim every uv in result { is_in_view(uv) }
  claim now.is_pressed or result.is_empty()

  if not now.is_pressed { return [] }
  from = if before is some(last) and last.is_pressed { last.uv } else { now.uv }
  (start, end) = part_in_view(from, now.uv) else return []
  dabs = dabs_along(start, end, view_size)

  // A stroke begins with a dab where it's pressed, and again wherever it comes back into view.
  if before is some(last) and last.is_pressed_in_view() { dabs } else { [start] + dabs }
}

// They're evenly spaced after `start`, with the last at `end`.
fn dabs_along(start: Vec2, end: Vec2, view_size: Vec2) -> List<Vec2> {
  length = ((end - start) * view_size).length()
  count = (length * dabs_per_unit).round().to_int_clamped(0, most_dabs_per_move)
  List.filled_by(count, k => along(start, end, F32(k + 1) / F32(count)))
}

// Where the part of a straight stroke that's in view begins and ends, if there's any.
fn part_in_view(from: Vec2, to: Vec2) -> (Vec2, Vec2)? {
  claim if result is some((start, end)) { is_in_view(start) and is_in_view(end) }

  (across, down) = (try shares_in_view(from.x, to.x), try shares_in_view(from.y, to.y))
  (enters, leaves) = (max(across.0, down.0), min(across.1, down.1))
  if enters > leaves { return none }
  (along(from, to, enters), along(from, to, leaves))
}

// The shares of its way at which a stroke enters and leaves the view, along one axis.
fn shares_in_view(from: F32, to: F32) -> (F32, F32)? {
  if max(from, to) < 0 or min(from, to) > 1 { return none }
  if from == to { return (0, 1) }
  ((onto_view(from) - from) / (to - from), (onto_view(to) - from) / (to - from))
}

// It's for a share of the way that's in view, which rounding could leave just past an edge.
fn along(from: Vec2, to: Vec2, share: F32) -> Vec2 {
  claim is_in_view(result)

  uv = from.mix(to, share)
  vec2(onto_view(uv.x), onto_view(uv.y))
}

fn onto_view(part: F32) -> F32 {
  if part > 1 { 1 } else if part > 0 { part } else { 0 }
}

test "a stroke is cut at each edge that it crosses, and one that passes a corner has no part" {
  (inside, corner) = (vec2(0.5, 0.25), vec2(1, 1))
  expect part_in_view(inside, corner) == (inside, corner)
  expect part_in_view(inside, inside) == (inside, inside)
  expect part_in_view(vec2(-1, 0.5), vec2(3, 0.5)) == (vec2(0, 0.5), vec2(1, 0.5))
  expect part_in_view(vec2(0.5, 3), vec2(0.5, -1)) == (vec2(0.5, 1), vec2(0.5, 0))
  expect part_in_view(vec2(-1, 0.5), vec2(0.5, -1)) is none
  expect part_in_view(vec2(-1, 0), vec2(-1, 1)) is none
}

test "a move has four dabs to a patch's width, up to 300, and one more if it begins a stroke" {
  top = Pointer { uv: vec2(0.5, 0), is_pressed: true }
  bottom = Pointer { ..top, uv: vec2(0.5, 1) }
  expect dabs_between(none, top, vec2(13, 1)) == [top.uv]
  expect dabs_between(top, bottom, vec2(13, 1)).map(uv => uv.y) == [0.25, 0.5, 0.75, 1]
  expect dabs_between(Pointer { ..top, uv: vec2(0.5, -1) }, bottom, vec2(13, 1)).size == 5
  expect dabs_between(top, bottom, vec2(13, 195)).size == 300
  expect dabs_between(top, Pointer { ..bottom, is_pressed: false }, vec2(13, 1)) == []
}
