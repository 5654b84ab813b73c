// All that lies behind the slope: the sky, its clouds, the peaks and the wooded foothills.
import gpu
import graphics { RenderPass }
import shading {
  Quad, Rgb, Rgba, Vec2, abs, floor, fract, mix, modulo, noise, random, sin, smoothstep, srgb,
  transparent, vec2,
}
import ./stage { Stage, coat, rise }

const high_sky = srgb(0x6fb0c8)
const low_sky = srgb(0xf8ebc8)
const autumn_glow = srgb(0xf9c890)
const winter_high_sky = srgb(0x4d5c94)
const winter_low_sky = srgb(0xecc3bc)
const sun_color = srgb(0xffcf5c)
const cloud_color = srgb(0xfffaf0)
const sunlit_rock = srgb(0x7f9cba)
const shaded_rock = srgb(0x44608f)
const shaded_snow = srgb(0xb4c3e4)
const forest = srgb(0x1f5f66)
const blue_mist = srgb(0xa6d2dc)

// Distant things slide by slowly. `parallax` is their speed, as a share of the slope's.
data Peak { x: F32, height: F32, parallax: F32 }
data Cloud { x: F32, altitude: F32, width: F32 }

const peaks: List<Peak> = List.filled_by(50, k => {
  (range, along) = (F32(k / 25), F32(k % 25))
  Peak {
    x: (along + random(k) * 0.8) * (3.4 + range * 0.7) - 26,
    height: 2.9 - range * 1.1 + random(k + 90) * 1.3 + along * 0.035,
    parallax: 0.16 + range * 0.16,
  }
})

const clouds: List<Cloud> = List.filled_by(14, k => Cloud {
  x: F32(k) * 5.7,
  altitude: 2.8 + fract(F32(k) * 0.618).powi(2) * 4.5,
  width: 1.3 + random(k + 7) * 1.1,
})

pub fn draw(edit pass: RenderPass, stage: Stage) {
  pass.fill(pixel => sky_color(pixel.position_2d(), stage))
  pass.draw_quads(
    gpu.Buffer.of(peaks),
    :alpha,
    peak => peak.quad(stage),
    (pixel, peak) => peak.color_at(pixel.position_2d() - peak.summit(stage), stage),
  )
  pass.draw_quads(
    gpu.Buffer.of(clouds),
    :alpha,
    cloud => Quad.rectangle(cloud.base(stage), vec2(2.4, 1) * cloud.width, 0),
    (pixel, cloud) => cloud.color_at(pixel.position_2d() - cloud.base(stage), stage),
  )
  pass.fill_with_alpha(:premultiplied, pixel => foothills(pixel.position_2d(), stage))
}

fn haze(stage: Stage) -> Rgb {
  low_sky.mix(autumn_glow, stage.autumn()).mix(winter_low_sky, stage.winter())
}

fn sky_color(place: Vec2, stage: Stage) -> Rgb {
  at = place - vec2(stage.center, stage.horizon())
  wash = noise(vec2((at.x + stage.center * 0.1) * 0.25, at.y * 2.2)) - 0.5
  overhead = high_sky.mix(winter_high_sky, stage.winter())
  sky = haze(stage).mix(overhead, smoothstep(1, 5.2, wash * 0.8 - at.y))

  from_sun = at - vec2(stage.size.x * -0.3, -3.7 + stage.winter() * 0.9)
  reach = from_sun.length()
  rays = abs(fract(from_sun.y.atan2(from_sun.x + 0.0001) * 2.5465 + stage.time * 0.05) - 0.5)
  sky
    .mix(low_sky, smoothstep(3.2, 0, reach) * 0.7)
    .mix(sun_color, stage.pixel_share(reach - 0.56 - rays * 0.6) * 0.5)
    .mix(cloud_color, stage.pixel_share(reach - 0.54))
    .mix(sun_color, stage.pixel_share(reach - 0.49))
}

fn Peak.summit(self, stage: Stage) -> Vec2 {
  x = @x - stage.center * @parallax
  vec2(stage.center + x, stage.horizon() - @height - x * 0.045)
}

fn Peak.quad(self, stage: Stage) -> Quad {
  tall = @height + 1.6
  Quad.rectangle(@summit(stage) + vec2(0, tall / 2 - 0.2), vec2(tall * 2.8, tall), 0)
}

// `at` is measured from the summit.
fn Peak.color_at(self, at: Vec2, stage: Stage) -> Rgba? {
  crags = (noise(vec2(at.x * 1.3, @x)) - 0.5) * 0.7 + (noise(vec2(at.x * 4, @x)) - 0.5) * 0.2
  outside = abs(at.x) * 0.82 + crags * min(abs(at.x), 1) - at.y
  if outside > 0.1 { return none }

  gullies = noise(vec2(at.x / (abs(at.y) + 0.7) * 5 + @x, at.y * 0.9))
  spine = (noise(vec2(at.y * 2.2, @x)) - 0.4) * at.y * 0.7
  shade = max(stage.pixel_share(spine - at.x), smoothstep(0.66, 0.7, gullies) * 0.45)
  snow_line =
    mix(1.5, 0.35, smoothstep(300, 2400, stage.tick)) * (1 - stage.winter()) + stage.winter() * 2.4
  snow = stage.pixel_share(at.y - snow_line * @height / 3.4 * (0.5 + gullies))
  color = sunlit_rock.mix(shaded_rock, shade).mix(cloud_color.mix(shaded_snow, shade), snow)
  mist = smoothstep(@height * 0.3, @height + 0.6, at.y) * 0.8 + (0.32 - @parallax) * 1.3
  color.mix(blue_mist.mix(haze(stage), 0.3), min(mist, 1))
    .with_alpha(stage.pixel_share(outside * 0.8))
}

fn Cloud.base(self, stage: Stage) -> Vec2 {
  x = modulo(@x + stage.time * 0.04 * @width - stage.center * 0.35, 80) - 40
  vec2(stage.center + x, stage.horizon() - @altitude)
}

// A row of puffs on a flat base.
fn Cloud.color_at(self, offset: Vec2, stage: Stage) -> Rgba {
  at = offset / @width
  var outside = vec2(max(abs(at.x) - 1, 0), at.y + 0.04).length() - 0.04
  for puff in 0..5 {
    x = F32(puff) * 0.3 - 0.6
    radius = 0.3 - abs(x) * 0.25 + sin(@x + F32(puff) * 2.4) * 0.06
    outside = min(outside, (at - vec2(x, -0.05)).length() - radius)
  }

  color = cloud_color.mix(haze(stage) * 0.9, smoothstep(-0.2, 0.02, at.y) * 0.8)
  color.with_alpha(stage.pixel_share(max(outside, at.y) * @width) * 0.92)
}

fn foothills(place: Vec2, stage: Stage) -> Rgba {
  var paint = transparent
  for layer in 0..2 {
    near = F32(layer)
    x = place.x - stage.center * (0.5 - near * 0.2)
    crest = near * 0.55
      - 1.05
      - rise(place.x) * 0.8
      + stage.horizon() * 0.2
      - noise(vec2(x * 0.22, near * 9)) * 1.0
    treetops = (0.5 - abs(fract(x * 5) - 0.5)) * noise(vec2(floor(x * 5) * 0.6, near)) * 0.75
    mist = 0.36 - near * 0.28 + smoothstep(0, 1.5, place.y - crest) * 0.35 + stage.winter() * 0.15
    paint = coat(
      paint,
      forest.mix(blue_mist, mist),
      stage.pixel_share((crest - treetops - place.y) * 0.4),
    )
  }

  paint
}
