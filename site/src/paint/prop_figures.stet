// How trees, bushes and rocks are painted. Each is 1.0 high, with its foot at (0, 0) and y up, and
// takes its season from the ground that it stands on.
import shading {
  Quad, Rgb, Rgba, Vec2, abs, black, fract, mix, noise, saturate, sin, smoothstep, srgb, vec2,
}
import ./cover { Cover, CoverMap }
import ./scenery { Prop }
import ./shapes { disc, limb, oval }
import ./stage { Stage, coat, place_of }

const snow = srgb(0xfbfaf4)
const needles = srgb(0x2f7560)
const dark_needles = srgb(0x17464a)
const bark = srgb(0xeee6d2)
const twig = srgb(0x5a463e)
const gold_leaf = srgb(0xf2bb32)
const orange_leaf = srgb(0xe07a2a)
const sage_leaf = srgb(0x9fb9a0)
const sunlit_rock = srgb(0xc4a68e)
const shaded_rock = srgb(0x6c6480)

pub fn quad(prop: Prop) -> Quad {
  width: F32 = if prop.kind is :spruce | :aspen { 0.85 } else { 1.9 }
  Quad.rectangle(
    place_of(prop.site) - vec2(0, prop.height * 0.48),
    vec2(width, 1.25) * prop.height,
    0,
  )
}

// The result is premultiplied.
pub fn color_at(prop: Prop, place: Vec2, stage: Stage, cover_map: CoverMap) -> Rgba {
  at = (place - place_of(prop.site)) / vec2(prop.height, -prop.height)
  swayed = at + vec2(sin(stage.time * 1.1 - prop.site.x * 0.5) * at.y * at.y * 0.02, 0)
  scaled = Stage { ..stage, pixel: stage.pixel / prop.height }
  here = cover_map.at(prop.site)
  match prop.kind {
    :spruce => spruce(swayed, here, scaled)
    :aspen => aspen(swayed, prop.seed, here, scaled)
    :sage => sage(at, prop.seed, here, scaled)
    :crag => crag(at, prop.seed, here, scaled)
  }
}

fn shadow(at: Vec2, width: F32, stage: Stage) -> Rgba {
  black.with_alpha(stage.pixel_share(oval(at, vec2(width * 0.3, 0), vec2(1, 0.15) * width)) * 0.22)
}

fn spruce(at: Vec2, here: Cover, stage: Stage) -> Rgba {
  trunk = limb(at, vec2(0, 0.02), vec2(0, 0.2), 0.024, 0.02)
  var paint = coat(shadow(at, 0.26, stage), twig, stage.pixel_share(trunk))
  for tier in 0..5 {
    below_tip = 0.44 + F32(tier) * 0.14 - at.y
    hem = 0.33 - F32(tier) * 0.025 - abs(fract(at.x * 11) - 0.5) * 0.05
    bough = max((abs(at.x) - below_tip * (0.8 - F32(tier) * 0.1)) * 0.8, below_tip - hem)
    side = stage.pixel_share(-at.x)
    laden = stage.pixel_share(below_tip - hem * 0.78 * saturate(here.snow * 1.5))
    color = needles.mix(dark_needles, side * 0.6 + (1 - saturate(below_tip / hem)) * 0.4)
    paint = coat(paint, color.mix(snow * (1 - side * 0.25), laden), stage.pixel_share(bough))
  }

  paint
}

fn aspen(at: Vec2, seed: F32, here: Cover, stage: Stage) -> Rgba {
  trunk = limb(at, vec2(0, 0.01), vec2(0, 0.92), 0.02, 0.001)
  mirrored = vec2(abs(at.x), at.y + at.x * 0.25)
  var branches = trunk - 0.007
  for k in 0..4 {
    fork = vec2(0, 0.33 + F32(k) * 0.13)
    tip = fork + vec2(0.17 - F32(k) * 0.03, 0.2 - F32(k) * 0.015)
    branches = min(branches, limb(mirrored, fork, tip, 0.007, 0.001))
  }

  scars = smoothstep(0.68, 0.75, noise(vec2(at.x * 25, at.y * 40 + seed * 90)))
  var paint = coat(shadow(at, 0.24, stage), twig, stage.pixel_share(branches))
  paint = coat(paint, bark.mix(twig, scars), stage.pixel_share(trunk))

  // Leaves open as flecks of paint, which spread until they join.
  flecks = noise(at * 24 + seed * 70)
  fullness = smoothstep(0, 700, here.age) * (1 - stage.winter())
    * smoothstep(1.4, 0.2, here.snow * stage.autumn())
  crown = oval(at, vec2(0, 0.68), vec2(0.33 - at.y * 0.17, 0.32)) + (0.5 - flecks) * 0.05
  light = stage.pixel_share(disc(at, vec2(-0.16, 0.78), 0.26) + (0.5 - flecks) * 0.16)
  leaves = leaf_color(seed, here, stage) * (mix(0.5, 0.95, light) + flecks * 0.2)
  coat(paint, leaves, stage.pixel_share(crown) * smoothstep(0, 0.1, flecks + fullness * 1.1 - 1))
}

fn leaf_color(seed: F32, here: Cover, stage: Stage) -> Rgb {
  green =
    cover.grass_color((here.age * (0.5 + seed * 0.5)).clamp(cover.tender_age, 1300 + seed * 700))
  green.mix(
    gold_leaf.mix(orange_leaf, seed * seed),
    smoothstep(2400, 2750, stage.tick + seed * 100),
  )
}

fn sage(at: Vec2, seed: F32, here: Cover, stage: Stage) -> Rgba {
  flecks = noise(at * 9 + seed * 70)
  lobes = min(disc(vec2(abs(at.x), at.y), vec2(0.4, 0.22), 0.32), disc(at, vec2(0, 0.42), 0.42))
  shape = max(lobes + (0.5 - flecks) * 0.16, -at.y)
  color = needles.mix(sage_leaf, smoothstep(0.1, 0.9, at.y + flecks * 0.5 - at.x * 0.25))
  laden = stage.pixel_share(1.1 - saturate(here.snow * 2) * 0.6 - at.y - flecks * 0.2)
  coat(shadow(at, 0.7, stage), color.mix(snow, laden), stage.pixel_share(shape))
}

fn crag(at: Vec2, seed: F32, here: Cover, stage: Stage) -> Rgba {
  ridge = at.x - (fract(seed * 13) - 0.5) * 0.4 * at.y
  chips = noise(at * vec2(4, 5) + seed * 70) - 0.5
  top = at.y - 0.92 + abs(ridge) * 0.55
  flank = abs(at.x) - 0.62 + at.y * 0.36
  shape = max(max(top, flank) + chips * 0.09, abs(ridge) * 0.12 - 0.08 - at.y)

  side = stage.pixel_share(chips * 0.3 - ridge)
  strata = smoothstep(0.12, 0.04, abs(fract(at.y * 3.5 + abs(ridge) + chips * 0.5 + seed) - 0.5))
  laden = stage.pixel_share(-top - saturate(here.snow) * 0.4 + chips * 0.25 + 0.1)
  color = (sunlit_rock.mix(shaded_rock, side) * (0.75 + at.y * 0.4 - strata * 0.15)).mix(
    snow * (1 - side * 0.25),
    laden * saturate(here.snow * 9),
  )
  coat(shadow(at, 0.7, stage), color, stage.pixel_share(shape))
}
