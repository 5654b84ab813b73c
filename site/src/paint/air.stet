// Geese, butterflies and falling snow. They have no state, since the time says where each one is.
import gpu
import graphics { RenderPass }
import shading {
  Quad, Rgba, Vec2, abs, fract, modulo, random, sin, smoothstep, srgb, transparent, vec2, white,
}
import ../rules/calendar
import ../rules/weather
import ./cover { CoverMap, flowering_age, coarse_age }
import ./shapes { limb, oval }
import ./stage { Stage, coat, place_of, valley_depth, valley_length }

const goose_color = srgb(0x33303c)
const wing_color = srgb(0xff8a2a)

pub fn draw_geese(edit pass: RenderPass, stage: Stage) {
  // They fly up the valley in spring and down it in the fall, and fade out as they change over.
  since_summer = stage.tick - F32(calendar.spring_ends)
  heading: F32 = if since_summer < 0 { 1 } else { -1 }
  opacity = smoothstep(0, 40, abs(since_summer)) * smoothstep(0.6, 0.3, stage.winter())
  leader = vec2(
    stage.center + modulo(stage.time * 0.8 * heading - stage.center * 0.6 + 40, 70) - 35,
    stage.horizon() - 3.6,
  )
  skein = List.filled_by(9, k => {
    rank = F32(k - 4)
    leader + vec2(abs(rank) * -0.5 * heading + rank * 0.08, rank * 0.17)
  })

  pass.draw_quads(
    gpu.Buffer.of(skein),
    :alpha,
    center => Quad.square(center, 0.3),
    (pixel, center) => {
      at = (pixel.position_2d() - center) * vec2(heading, 1)
      flap = sin(stage.time * 6 + (center.y - leader.y) * 9)
      goose_color.with_alpha(stage.pixel_share(goose(at, flap)) * opacity)
    },
  )
}

fn goose(at: Vec2, flap: F32) -> F32 {
  neck = limb(at, Vec2.zero(), vec2(0.22, -0.02), 0.014, 0.014)
  wing = limb(at, Vec2.zero(), vec2(-0.07, flap * 0.2 - 0.03), 0.045, 0.006)
  min(oval(at, Vec2.zero(), vec2(0.13, 0.04)), min(neck, wing))
}

// Each keeps to one site, and only comes out while that's in flower.
pub fn draw_butterflies(edit pass: RenderPass, stage: Stage, cover_map: CoverMap) {
  sites =
    List.filled_by(110, k => vec2(random(k + 900) * valley_length, random(k + 1100) * valley_depth))
  pass.draw_quads(
    gpu.Buffer.of(sites),
    :premultiplied,
    site => {
      time = stage.time + site.y * 9
      flit = vec2(sin(time * 0.7) * 0.8, sin(time * 1.3) * 0.25 + sin(time * 5) * 0.05 - 0.9)
      Quad.rectangle(place_of(site) + flit, vec2(0.36, 0.36), sin(time) * 0.6)
    },
    (pixel, site) => {
      here = cover_map.at(site)
      in_flower = smoothstep(flowering_age, flowering_age + 80, here.age)
        * smoothstep(coarse_age, coarse_age - 80, here.age)
      spread = 0.65 + sin(stage.time * 16 + site.x * 9) * 0.35
      butterfly((pixel.uv - 0.5) * 0.36, spread, stage)
        * (in_flower * smoothstep(0.1, 0, here.snow))
    },
  )
}

fn butterfly(at: Vec2, spread: F32, stage: Stage) -> Rgba {
  side = vec2(abs(at.x) / spread, at.y)
  wings = min(
    oval(side, vec2(0.075, -0.04), vec2(0.07, 0.06)),
    oval(side, vec2(0.05, 0.05), vec2(0.045, 0.05)),
  )
  coat(
    coat(transparent, goose_color, stage.pixel_share(wings - 0.01)),
    wing_color,
    stage.pixel_share(wings + 0.008),
  )
}

// The flakes fill the view, and show wherever the year's first snow has reached.
pub fn draw_snowfall(edit pass: RenderPass, stage: Stage) {
  if stage.tick < F32(calendar.autumn_begins) { return }
  corner = stage.camera().top_left
  flakes = List.filled_by(420, k => {
    blown =
      vec2(sin(stage.time + F32(k)) * 0.2 - stage.time * 0.5, stage.time * (0.7 + random(k) * 0.7))
    stage.place_at(
      (vec2(random(k + 2000), random(k + 3000)) + (blown - corner) / stage.size).map(fract)
    )
  })

  falling =
    flakes.filter(flake => stage.tick + 30 > F32(weather.first_snow(flake.x.to_int_clamped(0, 99))))
  opacity = smoothstep(F32(calendar.ticks_per_year), F32(calendar.ticks_per_year - 40), stage.tick)
  pass.draw_quads(
    gpu.Buffer.of(falling),
    :alpha,
    flake => Quad.square(flake, 0.07),
    (pixel, _) => white.with_alpha(smoothstep(0.5, 0.25, (pixel.uv - 0.5).length()) * opacity),
  )
}
