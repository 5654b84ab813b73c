// The whole valley in one thin ribbon, with a bead for each elk and a ring for each ghost.
import browser
import gpu
import graphics { Frame }
import shading { Quad, Rgb, Rgba, Vec2, abs, black, saturate, smoothstep, srgb, vec2, white }
import ./cover { CoverMap, ShownMeadow }
import ./drifts { drift_edge, drift_white }
import ./puppets { Pose }
import ./stage { Stage, valley_depth, valley_length }

const snow = srgb(0xcdd0d6)
const water = srgb(0x4a94b8)
const brass = srgb(0xf0c868)

// A ring is wide enough to show round its elk's bead.
const ring_size: F32 = 1.6

pub fn draw(canvas: HTMLCanvasElement, stage: Stage, meadow: ShownMeadow, poses: [Pose]) {
  var frame = Frame.new(canvas)
  cover_map = meadow.render(edit frame)
  size = vec2(F32(frame.width), F32(frame.height))
  valley = vec2(valley_length, valley_depth)
  radius = size.y * 0.13
  frame.render_to_screen(black, (edit pass) => {
    pass.fill(pixel => ribbon_color(pixel.uv * valley, stage, cover_map))
    pass.draw_quads(
      gpu.Buffer.of(poses),
      :alpha,
      pose => Quad.square(
        pose.site / valley * size,
        radius * (if pose.is_ghost { ring_size } else { 1 }),
      ),
      (pixel, pose) => {
        reach = (pixel.uv - 0.5).length() * 2
        if pose.is_ghost { return ring_color(pose, reach * ring_size, radius) }
        pose.color.mix(black, smoothstep(0.6, 1, reach)).with_alpha(saturate((1 - reach) * radius))
      },
    )
  })
}

// `reach` is measured in a bead's radius, which is `pixels` long.
fn ring_color(pose: Pose, reach: F32, pixels: F32) -> Rgba {
  inside = min(ring_size - reach, reach - 0.85)
  white.mix(pose.color, smoothstep(1.05, 1.25, reach)).with_alpha(saturate(inside * pixels))
}

// The part that's in view is lit, and has a brass mark at each end.
fn ribbon_color(site: Vec2, stage: Stage, cover_map: CoverMap) -> Rgb {
  here = cover_map.at(site)

  // A row is only two pixels high, so a drift's edge is drawn outside it.
  inside = cover_map.drift_at(site)
  beside = max(cover_map.drift_at(site - vec2(0, 0.7)), cover_map.drift_at(site + vec2(0, 0.7)))
  drift = drift_edge.mix(drift_white, smoothstep(0.45, 0.7, inside))
  land = cover.grass_color(here.age)
    .mix(water, smoothstep(0.4, 0.6, here.water))
    .mix(snow, smoothstep(0.05, 0.4, here.snow) * (1 - here.water * 0.35))
    .mix(drift, smoothstep(0.1, 0.3, max(inside, beside)) * (1 - here.water * 0.35))
  past_view = abs(site.x - stage.center) - stage.size.x / 2
  (land * (if past_view > 0 { 0.42 } else { 1 })).mix(brass, smoothstep(0.22, 0.12, abs(past_view)))
}
