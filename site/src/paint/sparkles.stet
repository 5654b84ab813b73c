// What the brush leaves in the air: a ring round the pointer, and sparks or snowflakes under it.
import gpu
import graphics { RenderPass }
import math { tau }
import shading {
  Quad, Rgb, Rgba, Vec2, abs, cos, direction, mix, random, sin, smoothstep, sqrt, srgb, vec2,
}
import ../rules/brush { Paint }
import ./stage { Stage }

const brush_radius: F32 = 1.4
const steps_aloft = 70

const sunlight = srgb(0xffd84a)
const amber = srgb(0xd9820f)
const frost = srgb(0xffffff)
const ice_blue = srgb(0x5f8fd6)
const charcoal = srgb(0x2e1c14)
const rag = srgb(0xffb8c8)

// The brush that wipes has no `paint`.
pub data Ring { place: Vec2, paint: Paint?, is_pressed: Bool }

data Sparkle { place: Vec2, paint: Paint, seed: F32, life: F32 = 1 }

pub type Sparkles { aloft: List<Sparkle> = [], made: Int = 0 }

pub fn Sparkles.new() -> Sparkles { Sparkles {} }

pub fn Sparkles.add(edit self, near: Vec2, paint: Paint) {
  @made += 3
  offset = direction(random(@made) * tau) * sqrt(random(@made + 1)) * brush_radius
  @aloft.push(Sparkle { place: near + offset - vec2(0, 0.3), paint, seed: random(@made + 2) })
}

// Sparks rise, and snowflakes fall.
pub fn Sparkles.step(edit self) {
  for edit sparkle in @aloft {
    sparkle.life -= 1 / F32(steps_aloft)
    fall: F32 = if sparkle.paint == :snow { 0.014 } else { -0.009 }
    sparkle.place += vec2(sin(sparkle.life * 6 + sparkle.seed * 20) * 0.006, fall)
  }

  @aloft.retain(sparkle => sparkle.life > 0)
}

pub fn Sparkles.draw(self, edit pass: RenderPass, stage: Stage) {
  pass.draw_quads(
    gpu.Buffer.of(@aloft),
    :alpha,
    sparkle => Quad.square(sparkle.place, 0.2),
    (pixel, sparkle) => sparkle.color_at(pixel.position_2d() - sparkle.place, stage),
  )
}

fn tint(paint: Paint, darkness: F32) -> Rgb {
  if paint == :snow { frost.mix(ice_blue, darkness) } else { sunlight.mix(amber, darkness) }
}

fn Sparkle.color_at(self, at: Vec2, stage: Stage) -> Rgba {
  points: F32 = if @paint == :snow { 6 } else { 4 }
  ray = 1 - abs(sin((at.y.atan2(at.x + 0.0001) + @life) * points / 2))
  radius = (0.06 + @seed * @seed * 0.13) * sin(@life * tau / 2) * mix(0.35, 1, ray)
  tint(@paint, @seed * 0.45).with_alpha(stage.pixel_share(at.length() - radius))
}

pub fn Ring.draw(self, edit pass: RenderPass, stage: Stage) {
  pass.draw_quads(
    gpu.Buffer.of([self]),
    :alpha,
    ring => Quad.square(ring.place, brush_radius * 1.5),
    (pixel, ring) => {
      at = pixel.position_2d() - ring.place
      press: F32 = if ring.is_pressed { 0.3 } else { 0 }
      paint = ring.paint else return wiping_ring(at, press, stage)
      dash = smoothstep(-0.3, 0.1, cos(at.y.atan2(at.x + 0.0001) * 22 - stage.time * 3))
      line = stage.pixel_share(abs(at.length() - brush_radius) - 0.025)
      glow = smoothstep(brush_radius * 1.5, 0, at.length()) * press
      tint(paint, line * dash).with_alpha(max(line, glow))
    },
  )
}

// It's square and unbroken, since a wipe is as thorough at its corners as at its center.
fn wiping_ring(at: Vec2, press: F32, stage: Stage) -> Rgba {
  corner: F32 = 0.3
  outside = at.map(part => max(abs(part) - brush_radius + corner, 0)).length() - corner
  line = stage.pixel_share(abs(outside) - max(0.06, stage.pixel * 2))
  rag.mix(charcoal, stage.pixel_share(-outside))
    .with_alpha(max(line, stage.pixel_share(outside) * press))
}
