// How an elk is painted. Points are measured from between its feet, with x forward and y up.
import gpu
import graphics { RenderPass }
import shading {
  Quad, Rgb, Rgba, Vec2, abs, black, cos, direction, fract, mix, saturate, sin, smoothstep, srgb,
  transparent, vec2,
}
import ./drifts { drift_edge, drift_white }
import ./puppets { Pose }
import ./shapes { blend, disc, limb, oval }
import ./stage { Stage, coat, place_of }

const hide = srgb(0xc98f52)
const belly = srgb(0x8f5a32)
const mane = srgb(0x573420)
const ink = srgb(0x2e1c14)
const cream = srgb(0xfaedcb)
const mist = srgb(0xa4ecf4)
const slate = srgb(0x0c4a62)

pub fn quad(pose: Pose) -> Quad {
  Quad.rectangle(place_of(pose.site) - vec2(0, 1) * pose.size, vec2(2.7, 2.4) * pose.size, 0)
}

// An arrowhead that hangs over the elk that's being watched.
pub fn draw_marker(edit pass: RenderPass, pose: Pose, stage: Stage) {
  pass.draw_quads(
    gpu.Buffer.of([place_of(pose.site) - vec2(0, pose.size + pose.lift())]),
    :alpha,
    tip => Quad.square(tip - vec2(0, 0.2), 0.35),
    (pixel, tip) => {
      at = tip - pixel.position_2d()
      arrow = max(abs(at.x) - at.y * 0.6, at.y - 0.4)
      ink.mix(cream, stage.pixel_share(arrow + 0.045)).with_alpha(stage.pixel_share(arrow))
    },
  )
}

// An elk's parts as seen from one point, which is `at` on the elk and `on_ground` beneath it. The
// rest are that point's distances to their edges.
data Figure { at: Vec2, on_ground: Vec2, far_legs: F32, barrel: F32, trunk: F32, head: Head }

// `whole` takes in the neck, the skull and the ear.
data Head { whole: F32, skull: F32, collar: F32, eye_and_nose: F32, antlers: F32? }

// The result is premultiplied.
pub fn color_at(pose: Pose, place: Vec2, stage: Stage) -> Rgba {
  figure = figure_of(pose, place, stage)
  if pose.is_ghost { ghost(figure, pose, stage) } else { living(figure, pose, stage) }
}

// A ghost is a little transparent, and has no shadow or markings. Its pale body shows against
// grass, and its dark outline against snow.
fn ghost(figure: Figure, pose: Pose, stage: Stage) -> Rgba {
  (trunk, head) = (figure.trunk, figure.head.whole)
  var paint = coat(transparent, slate, stage.pixel_share(figure.far_legs))
  paint = coat(paint, outlined_mist(trunk, stage), stage.pixel_share(trunk - 0.014))
  paint = coat(paint, outlined_mist(head, stage), stage.pixel_share(head))
  if figure.head.antlers is some(rack) {
    paint = coat(paint, slate, stage.pixel_share(rack - 0.013))
  }

  with_snow(paint, pose, figure.on_ground, stage) * pose.opacity * 0.92
}

// The outline is drawn inward from the `shape`, so that an elk in the same place still hides it.
fn outlined_mist(shape: F32, stage: Stage) -> Rgb {
  slate.mix(mist, stage.pixel_share(shape + max(0.035, stage.pixel * 0.8)))
}

fn living(figure: Figure, pose: Pose, stage: Stage) -> Rgba {
  shadow = stage.pixel_share(oval(figure.on_ground, vec2(0.05, 0), vec2(0.55, 0.08)))
  var paint = coat(black.with_alpha(shadow * 0.25), ink, stage.pixel_share(figure.far_legs))
  paint = with_trunk(paint, pose, figure, stage)
  paint = with_blanket(paint, pose, figure, stage)
  paint = with_head(paint, pose, figure.head, stage)
  with_snow(paint, pose, figure.on_ground, stage) * pose.opacity
}

fn with_trunk(under: Rgba, pose: Pose, figure: Figure, stage: Stage) -> Rgba {
  at = figure.at
  dapples = (vec2(fract(at.x * 8 + at.y * 4), fract(at.y * 8)) - 0.5).length()
  color = mane
    .mix(belly, smoothstep(0.3, 0.48, at.y))
    .mix(hide, smoothstep(0.48, 0.68, at.y))
    .mix(cream, stage.pixel_share(disc(at, vec2(-0.47, 0.71), 0.17)))
    .mix(cream, pose.spots * smoothstep(0.32, 0.2, dapples) * smoothstep(0.58, 0.64, at.y))
  outlined = coat(under, ink, stage.pixel_share(figure.trunk - 0.014))
  coat(outlined, color, stage.pixel_share(figure.trunk))
}

// Like a carved toy, each elk wears its herd's color on its back. The elder's has a diamond on it.
fn with_blanket(under: Rgba, pose: Pose, figure: Figure, stage: Stage) -> Rgba {
  at = figure.at
  radii = if pose.is_elder { vec2(0.22, 0.33) } else { vec2(0.15, 0.23) }
  hem = oval(at, vec2(-0.03, 0.84), radii)
  diamond = if pose.is_elder { abs(at.x + 0.03) + abs(at.y - 0.7) - 0.08 } else { 1 }
  color = pose.color.mix(cream, max(stage.pixel_share(diamond), stage.pixel_share(-hem - 0.02)))
  coat(under, color, stage.pixel_share(max(hem, figure.barrel)) * (1 - pose.spots))
}

fn with_head(under: Rgba, pose: Pose, head: Head, stage: Stage) -> Rgba {
  color = mane
    .mix(belly, smoothstep(0.02, -0.03, head.skull))
    .mix(pose.color, stage.pixel_share(head.collar) * pose.spots)
    .mix(ink, stage.pixel_share(head.eye_and_nose))
  paint = coat(under, color, stage.pixel_share(head.whole))
  rack = head.antlers else return paint
  coat(coat(paint, mane, stage.pixel_share(rack - 0.013)), cream, stage.pixel_share(rack))
}

// A drift hides whatever has sunk below it, and is heaped up round the rest.
fn with_snow(under: Rgba, pose: Pose, on_ground: Vec2, stage: Stage) -> Rgba {
  if pose.sunk < 0.02 { return under }
  heap = oval(on_ground, vec2(0, sin(on_ground.x * 14) * 0.015 - 0.04), vec2(0.6, 0.1))
  shown = under * stage.pixel_share(-on_ground.y)
  shaded = coat(shown, drift_edge, stage.pixel_share(heap - 0.02) * pose.sunk)
  coat(shaded, drift_white, stage.pixel_share(heap) * pose.sunk)
}

fn figure_of(pose: Pose, place: Vec2, stage: Stage) -> Figure {
  // It turns round as a paper cutout would, but never becomes quite edge on.
  width = max(abs(pose.facing), 0.3).copysign(pose.facing)
  on_ground = (place - place_of(pose.site)) / vec2(width, -1) / pose.size
  pitch = smoothstep(2, 3, pose.gait) * cos(pose.stride) * 0.2
  at = (on_ground - vec2(0, pose.lift())).rotate(direction(-pitch))

  girth = 0.11 + pose.plumpness * 0.1
  quarters = min(disc(at, vec2(-0.28, 0.68), 0.15), disc(at, vec2(0.2, 0.69), 0.17))
  barrel = blend(oval(at, vec2(-0.02, 0.8 - girth), vec2(0.4, girth)), quarters, 0.08)
  Figure {
    at,
    on_ground,
    far_legs: legs(pose, at, mix(3.14, 0.5, smoothstep(2, 3, pose.gait))),
    barrel,
    trunk: blend(barrel, legs(pose, at, 0), 0.05),
    head: head_of(pose, at, stage),
  }
}

// The two legs on one side. `lag` is how far behind the near side's they swing.
fn legs(pose: Pose, at: Vec2, lag: F32) -> F32 {
  reach = saturate(pose.gait) * 0.2 + pose.gait * 0.2
  hind = leg(at, vec2(-0.3, 0.6), pose.stride + lag + 3.14, reach, -0.22 + lag * 0.06)
  min(hind, leg(at, vec2(0.25, 0.58), pose.stride + lag, reach, 0.06 - lag * 0.06))
}

fn leg(at: Vec2, hip: Vec2, stride: F32, reach: F32, lean: F32) -> F32 {
  swing = sin(stride) * reach
  fold = swing - max(cos(stride), 0) * reach * 1.6
  knee = hip + vec2(sin(swing + lean), -cos(swing + lean)) * 0.29
  hoof = knee + vec2(sin(fold), -cos(fold)) * 0.29
  min(limb(at, hip, knee, 0.085, 0.03), limb(at, knee, hoof, 0.028, 0.02))
}

fn head_of(pose: Pose, at: Vec2, stage: Stage) -> Head {
  nibble = sin(stage.time * 7 + pose.stride) * 0.04
  angle = mix(1.0 - pose.gait * 0.1, nibble - 0.95, smoothstep(0, 1, pose.grazing))
  shoulder = vec2(0.27, 0.68)
  poll = shoulder + direction(angle) * (0.4 + pose.grazing * 0.1)
  on_head = (at - poll).rotate(direction(mix(0.25, 1.1, pose.grazing)))

  neck = limb(at, shoulder, poll, 0.15, 0.07)
  skull = limb(on_head, Vec2.zero(), vec2(0.23, -0.01), 0.08, 0.04)
  ear = limb(on_head, vec2(-0.05, 0.07), vec2(-0.14, 0.18), 0.036, 0.014)
  Head {
    whole: min(blend(neck, skull, 0.04), ear),
    skull,
    collar: max(abs((at - shoulder).dot(direction(angle)) - 0.2) - 0.035, neck - 0.02),
    eye_and_nose: min(disc(on_head, vec2(0.06, 0.02), 0.017), disc(on_head, vec2(0.27, 0), 0.035)),
    antlers: if pose.antlers > 0.1 {
      antler((on_head - vec2(0, 0.05)) / pose.antlers) * pose.antlers - 0.006
    } else {
      none
    },
  }
}

fn antler(at: Vec2) -> F32 {
  (bend, fork) = (vec2(-0.16, 0.28), vec2(-0.38, 0.44))
  beam = min(limb(at, Vec2.zero(), bend, 0.02, 0.016), limb(at, bend, fork, 0.016, 0.013))
  brow_tines =
    min(tine(at, vec2(-0.03, 0.06), vec2(0.2, 0.1)), tine(at, vec2(-0.1, 0.17), vec2(0.18, 0.15)))
  crown = min(tine(at, fork, vec2(0.04, 0.24)), tine(at, fork, vec2(-0.23, 0.07)))
  min(min(beam, tine(at, bend, vec2(0.07, 0.25))), min(brow_tines, crown))
}

fn tine(at: Vec2, root: Vec2, span: Vec2) -> F32 { limb(at, root, root + span, 0.013, 0.002) }
