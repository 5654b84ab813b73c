// The meadow's snow, drifts and grass, in the form that shaders read.
import gpu
import graphics { Frame, Texture }
import shading {
  Rgb, Rgba, Vec2, floor, fract, mix, noise, rgba, smoothstep, srgb, transparent, vec2,
}
import ../rules/grid
import ../rules/meadow { Meadow }
import ../rules/patch { Patch }
import ./stage { valley_depth, valley_length }

pub const thatch = srgb(0xb09470)
const sprout = srgb(0xb8d95c)
const lush = srgb(0x68aa52)
const coarse = srgb(0x579060)
const ripe = srgb(0xb4b062)
const straw = srgb(0xd8b268)

pub const tender_age: F32 = F32(patch.tender_age)
pub const flowering_age: F32 = F32(patch.flowering_age)
pub const coarse_age: F32 = F32(patch.coarse_age)

// The share of the way to the real meadow that the shown one goes in a step.
const easing_share: F32 = 0.2

// `snow` is 1.0 at the most that an elk can wade through, and `leaf` is 1.0 where none has grazed.
pub data Cover { snow: F32, age: F32, leaf: F32, water: F32 }

fn Cover.of(found: Patch) -> Cover {
  Cover {
    snow: F32(found.snow) / F32(patch.wading_depth),
    age: F32(found.age),
    leaf: F32(found.leaf) / F32(patch.full_leaf),
    water: if found.ground == :water { 1 } else { 0 },
  }
}

// It's all or nothing, and doesn't go by the snow's depth, since one flake more can bar the way.
fn drift_on(found: Patch) -> F32 { F32(Int(found.is_drift())) }

data ShownPatch { cover: Cover, drift: F32 }

pub type ShownMeadow { patches: List<ShownPatch> }

pub fn ShownMeadow.of(meadow: Meadow) -> ShownMeadow {
  ShownMeadow {
    patches: meadow.patches.map(found => ShownPatch {
      cover: Cover.of(found),
      drift: drift_on(found),
    }),
  }
}

// The meadow changes in ticks. Easing toward it lets the snow line and a drift's edge glide.
pub fn ShownMeadow.follow(edit self, meadow: Meadow) {
  for index, edit shown in @patches {
    found = meadow.patches[index]
    real = Cover.of(found)

    // A new year's crop mustn't be shown turning green on its way down to age 0.
    age = min(mix(shown.cover.age, real.age, easing_share), real.age)
    shown.cover = Cover { ..real, snow: mix(shown.cover.snow, real.snow, easing_share), age }
    shown.drift = mix(shown.drift, drift_on(found), easing_share)
  }
}

// The shown meadow on the GPU, for one frame. A pixel only has four channels, so it takes two
// textures.
pub type CoverMap { covers: Texture, drifts: Texture }

pub fn ShownMeadow.render(self, edit frame: Frame) -> CoverMap {
  patches = gpu.Buffer.of(@patches)
  CoverMap {
    covers: texture_of(edit frame, patches, shown => {
      rgba(shown.cover.snow, shown.cover.age, shown.cover.leaf, shown.cover.water)
    }),
    drifts: texture_of(edit frame, patches, shown => rgba(shown.drift, 0, 0, 1)),
  }
}

// It has one pixel for each patch.
fn texture_of(
  edit frame: Frame,
  patches: gpu.Buffer<ShownPatch>,
  pack: fn(ShownPatch) -> Rgba,
) -> Texture {
  frame.render_to_texture(grid.columns, grid.rows, transparent, (edit pass) => {
    pass.fill_with_alpha(:replace, pixel => {
      pack(patches.items()[grid.nearest_spot(pixel.column(), pixel.row()).index()])
    })
  })
}

// The site is nudged about, so that the patches' square edges don't show.
pub fn CoverMap.at(self, site: Vec2) -> Cover {
  nudge = vec2(noise(site * vec2(0.8, 1.3)), noise(site * 0.9 + 31)) - 0.5
  found = @covers.sample((site + nudge * 0.7) / vec2(valley_length, valley_depth))
  Cover { snow: found.r, age: found.g, leaf: found.b, water: found.a }
}

// It's over 0.5 inside a drift. Corners are rounded off, but a lone patch keeps most of its area.
pub fn CoverMap.drift_at(self, site: Vec2) -> F32 {
  from_middle = site - 0.5 + (vec2(noise(site * 1.7), noise(site * 1.3 + 17)) - 0.5) * 0.25
  eased = from_middle.map(floor) + from_middle.map(part => smoothstep(0, 1, fract(part)))
  @drifts.sample((eased + 0.5) / vec2(valley_length, valley_depth)).r
}

pub fn grass_color(age: F32) -> Rgb {
  thatch
    .mix(sprout, smoothstep(20, tender_age, age))
    .mix(lush, smoothstep(flowering_age - 300, flowering_age + 500, age))
    .mix(coarse, smoothstep(coarse_age - 900, coarse_age + 200, age))
    .mix(ripe, smoothstep(coarse_age, 4300, age))
    .mix(straw, smoothstep(4000, 7000, age))
}
