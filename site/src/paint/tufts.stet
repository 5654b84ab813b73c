// Tufts of grass, which show a patch's age. They come up as shoots, flower, and go to seed.
import shading {
  Quad, Rgb, Rgba, Vec2, abs, cos, noise, random, sin, smoothstep, srgb, transparent, vec2,
}
import ./cover { CoverMap, flowering_age, coarse_age, tender_age }
import ./shapes { limb, oval }
import ./stage { Stage, coat, place_of, valley_depth, valley_length }

const daisy = srgb(0xfffbea)
const balsamroot = srgb(0xffd83a)
const geranium = srgb(0xf58fb4)
const lupine = srgb(0xa48cf0)
const pollen = srgb(0xe88c1e)
const seed_head = srgb(0xf0dca0)

pub data Tuft { site: Vec2, seed: F32 }

pub fn scatter() -> List<Tuft> {
  count = 6000
  List.filled_by(count, k => Tuft {
    site: vec2(
      random(k) * (valley_length + 3) - 1.5,
      (valley_depth + 0.4) * F32(k) / F32(count) - 0.2,
    ),
    seed: random(k + count),
  })
}

pub fn Tuft.quad(self) -> Quad {
  Quad.rectangle(place_of(@site) - vec2(0, 0.24), vec2(0.5, 0.54), 0)
}

// The result is premultiplied.
pub fn Tuft.color_at(self, place: Vec2, stage: Stage, cover_map: CoverMap) -> Rgba? {
  here = cover_map.at(@site)
  grown =
    smoothstep(0, tender_age, here.age) * 0.17 + smoothstep(tender_age, coarse_age, here.age) * 0.2
  standing = (0.35 + here.leaf * 0.65) * smoothstep(0.5, 0, here.snow) * (1 - stage.withering())
  height = grown * standing * (0.7 + @seed * 0.4)
  if height < 0.02 or here.water > 0.3 { return none }

  upright = (place - place_of(@site)) * vec2(1, -1)
  gust = sin(stage.time * 1.7 - @site.x * 0.7 + @site.y * 0.4 + @seed)
  at = upright - vec2(gust * upright.y * upright.y * 0.45, 0)
  tip = vec2(0, height)
  outer =
    limb(vec2(abs(at.x), at.y), vec2(0.02, 0), vec2(0.05 + height * 0.22, height * 0.72), 0.014, 0)
  blades = min(outer, limb(at, Vec2.zero(), tip, 0.014, 0.002))
  green = cover.grass_color(max(here.age, tender_age)) * (0.4 + smoothstep(0.05, 0.35, at.y) * 0.9)
  paint = coat(transparent, green, stage.pixel_share(blades))
  if @seed < 0.45 { return paint }

  ripeness = smoothstep(coarse_age, coarse_age + 900, here.age)
  seeded = coat(paint, seed_head, stage.pixel_share(oval(at, tip, vec2(0.018, 0.055))) * ripeness)
  @with_flower(seeded, at - tip, here.age, stage)
}

fn Tuft.with_flower(self, under: Rgba, at: Vec2, age: F32, stage: Stage) -> Rgba {
  bloom = smoothstep(flowering_age - 150, flowering_age + 200, age)
    * smoothstep(coarse_age + 200, coarse_age - 500, age)
  if bloom < 0.05 { return under }
  radius = bloom * (0.068 + cos(at.y.atan2(at.x + 0.0001) * 5 + @seed * 40) * 0.016)
  petals = coat(under, @petal_color(), stage.pixel_share(at.length() - radius))
  coat(petals, pollen, stage.pixel_share(at.length() - bloom * 0.022))
}

// Flowers of a kind grow together in clumps.
fn Tuft.petal_color(self) -> Rgb {
  clump = noise(@site * 0.45) + (@seed - 0.78) * 0.8
  if clump < 0.3 { return lupine }
  if clump < 0.5 { return daisy }
  if clump < 0.68 { balsamroot } else { geranium }
}
