// The painting is on cloth, which winds from a roll at one side to a roll at the other.
import graphics { Fragment, Texture }
import shading { Rgb, Vec2, noise, rgb, saturate, smoothstep, sqrt, vec2 }
import ./stage { Stage, valley_length }

pub fn color_at(pixel: Fragment, stage: Stage, scene: Texture) -> Rgb {
  is_left = pixel.uv.x < 0.5
  from_side = (if is_left { pixel.uv.x } else { 1 - pixel.uv.x }) * stage.size.x
  wound = stage.center / valley_length
  radius = 0.3 + (if is_left { wound } else { 1 - wound }) * 0.4

  // `turn` goes from 0.0 where the cloth leaves the flat to 1.0 where it passes out of sight.
  turn = saturate(1 - from_side / radius)
  facing = sqrt(saturate(1 - turn * turn))
  light = 0.2 + facing.powi(3) * 0.8 + smoothstep(0, 0.2, turn) * smoothstep(0.5, 0.2, turn) * 0.16
  frame_shadow = 0.65 + smoothstep(0, 0.35, pixel.uv.y * stage.size.y) * 0.35
  scene.sample(pixel.uv).rgb() * cloth(stage.place_at(pixel.uv)) * (light * frame_shadow)
}

fn cloth(place: Vec2) -> Rgb {
  weave = noise(place * vec2(26, 5)) + noise(place * vec2(5, 26))
  rgb(1, 0.98, 0.93) * (0.95 + weave * 0.05)
}
