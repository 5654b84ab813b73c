// Cuts a stroke off at the painting's edges. Places here run from (0, 0) to (1, 1) across the view.
import shading { Vec2, vec2 }

pub fn is_in_view(uv: Vec2) -> Bool { 0 <= uv.x <= 1 and 0 <= uv.y <= 1 }

// Where the part of a straight stroke that's in view begins and ends, if there's any.
pub fn part_in_view(from: Vec2, to: Vec2) -> (Vec2, Vec2)? {
  claim if result is some((start, end)) { is_in_view(start) and is_in_view(end) }

  (across, down) = (try shares_in_view(from.x, to.x), try shares_in_view(from.y, to.y))
  (enters, leaves) = (max(across.0, down.0), min(across.1, down.1))
  if enters > leaves { return none }
  (along(from, to, enters), along(from, to, leaves))
}

// The shares of its way at which a stroke enters and leaves the view, along one axis.
fn shares_in_view(from: F32, to: F32) -> (F32, F32)? {
  if max(from, to) < 0 or min(from, to) > 1 { return none }
  if from == to { return (0, 1) }
  ((onto_view(from) - from) / (to - from), (onto_view(to) - from) / (to - from))
}

// It's for a share of the way that's in view, which rounding could leave just past an edge.
pub fn along(from: Vec2, to: Vec2, share: F32) -> Vec2 {
  claim is_in_view(result)

  uv = from.mix(to, share)
  vec2(onto_view(uv.x), onto_view(uv.y))
}

fn onto_view(part: F32) -> F32 {
  if part > 1 { 1 } else if part > 0 { part } else { 0 }
}

test "a stroke is cut at each edge that it crosses, and one that passes a corner has no part" {
  (inside, corner) = (vec2(0.5, 0.25), vec2(1, 1))
  expect part_in_view(inside, corner) == (inside, corner)
  expect part_in_view(inside, inside) == (inside, inside)
  expect part_in_view(vec2(-1, 0.5), vec2(3, 0.5)) == (vec2(0, 0.5), vec2(1, 0.5))
  expect part_in_view(vec2(0.5, 3), vec2(0.5, -1)) == (vec2(0.5, 1), vec2(0.5, 0))
  expect part_in_view(vec2(-1, 0.5), vec2(0.5, -1)) is none
  expect part_in_view(vec2(-1, 0), vec2(-1, 1)) is none
}
