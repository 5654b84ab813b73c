// The whole valley in one thin ribbon, with a bead for each elk.
import browser
import gpu
import graphics { Frame, Texture }
import shading { Quad, Rgb, Vec2, abs, black, saturate, smoothstep, srgb, vec2 }
import ./cover { Cover }
import ./puppets { Pose }
import ./stage { Stage, valley_depth, valley_length }

const snow = srgb(0xf2f4fa)
const water = srgb(0x4a94b8)
const brass = srgb(0xf0c868)

pub fn draw(canvas: HTMLCanvasElement, stage: Stage, meadow: [Cover], poses: [Pose]) {
  var frame = Frame.new(canvas)
  covers = cover.render(edit frame, meadow)
  size = vec2(F32(frame.width), F32(frame.height))
  valley = vec2(valley_length, valley_depth)
  radius = size.y * 0.13
  frame.render_to_screen(black, (edit pass) => {
    pass.fill(pixel => ribbon_color(pixel.uv * valley, stage, covers))
    pass.draw_quads(
      gpu.Buffer.of(poses),
      :alpha,
      pose => Quad.square(pose.site / valley * size, radius),
      (pixel, pose) => {
        reach = (pixel.uv - 0.5).length() * 2
        pose.color.mix(black, smoothstep(0.6, 1, reach)).with_alpha(saturate((1 - reach) * radius))
      },
    )
  })
}

// The part that's in view is lit, and has a brass mark at each end.
fn ribbon_color(site: Vec2, stage: Stage, covers: Texture) -> Rgb {
  here = cover.at(covers, site)
  land = cover.grass_color(here.age)
    .mix(water, smoothstep(0.4, 0.6, here.water))
    .mix(snow, smoothstep(0.05, 0.4, here.snow) * (1 - here.water * 0.35))
  past_view = abs(site.x - stage.center) - stage.size.x / 2
  (land * (if past_view > 0 { 0.42 } else { 1 })).mix(brass, smoothstep(0.22, 0.12, abs(past_view)))
}
