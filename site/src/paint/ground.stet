// The slope itself: rolling turf, lakes, snow, and the dark bank in front of it all.
import shading {
  Rgb, Rgba, Vec2, abs, floor, fract, noise, rgb, sin, smoothstep, srgb, vec2, white,
}
import ./cover { Cover, CoverMap }
import ./drifts
import ./shapes { limb }
import ./stage { Stage, row_height, site_at, valley_depth }

const earth = srgb(0xa89060)
const sunlit_snow = srgb(0xeeeff1)
const thin_snow = srgb(0xc2cad6)
const stalk = srgb(0x8a6c3c)
const shaded_snow = srgb(0xb9c9e6)
const shallows = srgb(0x7cc8c4)
const deeps = srgb(0x2b76a3)
const ice = srgb(0xc2e0ea)
const sand = srgb(0xe6d5a4)
const bank = srgb(0x35624c)
const snowy_bank = srgb(0xd6deec)

pub fn color_at(place: Vec2, stage: Stage, cover_map: CoverMap) -> Rgba? {
  site = site_at(place)
  if site.y < -1.5 { return none }

  // Long, thin noise stands in for the marks of a brush.
  strokes = noise(site * vec2(1.3, 5)) * 0.6 + noise(site * vec2(4, 13)) * 0.4 - 0.5
  here = cover_map.at(site)
  shade = fold_shade(site + vec2(0, strokes * 0.12))
  var color = turf(here, shade, strokes, stage)
  color = with_snow(color, here, site, shade, strokes, stage)
  color = drifts.painted_over(color, cover_map, site)
  color = with_lake(color, here, site, stage)

  bank_edge = valley_depth + 0.5 + sin(site.x * 0.6) * 0.25 + strokes * 0.25
  bank_color =
    (bank * (1 + strokes * 0.4)).mix(snowy_bank, smoothstep(0.3, 0.4, here.snow + strokes * 0.3))
  color = color.mix(bank_color, stage.pixel_share((bank_edge - site.y) * row_height))
  color.with_alpha(stage.pixel_share((skyline(site.x) - site.y) * row_height))
}

fn skyline(x: F32) -> F32 { -0.75 + sin(x * 0.37) * 0.35 + sin(x * 0.9) * 0.15 }

// The slope is painted as hillocks, one in front of another. This goes from 0.0 on the crest of
// the nearest one to 1.0 in the hollow at its foot.
fn fold_shade(site: Vec2) -> F32 {
  var below_crest = site.y - skyline(site.x)
  for fold in 1..5 {
    k = F32(fold)
    crest = k * 2.7 + 0.9 - abs(sin(site.x * (0.19 + k * 0.013) + k * 2.2)) * 3.3
    if site.y > crest { below_crest = site.y - crest }
  }

  max(smoothstep(0, 3.6, below_crest), smoothstep(0.09, 0, below_crest) * 0.8)
}

fn turf(here: Cover, shade: F32, strokes: F32, stage: Stage) -> Rgb {
  grass = cover.grass_color(here.age * (1 + strokes * 0.4))
  grazed = grass
    .mix(earth, smoothstep(0.95, 0.2, here.leaf + strokes * 0.3) * 0.45)
    .mix(cover.thatch, stage.withering())
  grazed * rgb(1.14, 1.1, 0.95).mix(rgb(0.62, 0.74, 0.8), shade) * (1 + strokes * 0.16)
}

// Shallow snow is broken by bare ground, and deeper snow is whole. All that can be waded is duller
// than a drift, and has dry stalks showing through it.
fn with_snow(under: Rgb, here: Cover, site: Vec2, shade: F32, strokes: F32, stage: Stage) -> Rgb {
  depth = here.snow - 0.04 - noise(site * vec2(1.1, 1.9) + 7).powi(2) * 0.7 - strokes * 0.06
  wet = under * (1 - smoothstep(-0.12, 0, depth) * smoothstep(0, 0.05, here.snow) * 0.3)
  shadow = max(shade * 0.8 + strokes * 0.35, smoothstep(0.07, 0.02, depth) * 0.7)
  snow = sunlit_snow.mix(thin_snow, shadow).mix(stalk, stage.pixel_share(stalks(site)) * 0.85)
  wet.mix(snow, smoothstep(0, 0.015, depth))
}

// The distance to the nearest pair of stalks. There are about two on each patch.
fn stalks(site: Vec2) -> F32 {
  rank = floor(site.y * 1.2)
  along = site.x * 1.8 + rank * 0.382
  seed = noise(vec2(floor(along), rank) * 7)
  across = (fract(along) - 0.25 - seed * 0.5) / 1.8
  up = (0.55 + fract(seed * 9) * 0.4 - fract(site.y * 1.2)) / 1.2 * row_height
  limb(vec2(abs(across), up), vec2(0.015, 0), vec2(0.07, 0.1 + seed * 0.1), 0.014, 0.002)
}

fn with_lake(under: Rgb, here: Cover, site: Vec2, stage: Stage) -> Rgb {
  if here.water < 0.3 { return under }
  line = site.y * 2.6 + sin(site.x * 5 + stage.time * 1.2) * 0.1
  is_glinting = smoothstep(0.55, 0.7, noise(vec2(site.x * 1.2 - stage.time * 0.2, floor(line) * 7)))
  ripple = smoothstep(0.13, 0.04, abs(fract(line) - 0.5)) * is_glinting
  open = shallows.mix(deeps, smoothstep(0.65, 1, here.water)).mix(white, ripple * 0.55)
  frozen = smoothstep(0, 0.02, here.snow - 0.05 - noise(site * vec2(1.4, 2.2)) * 0.5)
  surface = open.mix(ice * (0.85 + noise(vec2(site.x + site.y, site.y * 4)) * 0.25), frozen)
  shore = sand.mix(shaded_snow, smoothstep(0.1, 0.5, here.snow))
  under
    .mix(shore, smoothstep(0.46, 0.5, here.water))
    .mix(surface, smoothstep(0.63, 0.66, here.water))
}
