// The meadow's snow and grass, in the form that shaders read.
import gpu
import graphics { Frame, Texture }
import shading { Rgb, Vec2, mix, noise, rgba, smoothstep, srgb, transparent, vec2 }
import ../rules/grid
import ../rules/meadow { Meadow }
import ../rules/patch { Patch }
import ./stage

pub const thatch = srgb(0xb09470)
const sprout = srgb(0xb8d95c)
const lush = srgb(0x68aa52)
const coarse = srgb(0x579060)
const ripe = srgb(0xb4b062)
const straw = srgb(0xd8b268)

pub const tender: F32 = F32(patch.tender_age)
pub const flowering: F32 = F32(patch.flowering_age)
pub const overgrown: F32 = F32(patch.coarse_age)

// `snow` is 1.0 at the most that an elk can wade through, and `leaf` is 1.0 where none has grazed.
pub data Cover { snow: F32, age: F32, leaf: F32, water: F32 }

pub fn Cover.of(found: Patch) -> Cover {
  Cover {
    snow: F32(found.snow) / F32(patch.wading_depth),
    age: F32(found.age),
    leaf: F32(found.leaf) / F32(patch.full_leaf),
    water: if found.ground == :water { 1 } else { 0 },
  }
}

// The meadow changes in ticks. Easing toward it lets the snow line glide.
pub fn follow(edit covers: [Cover], meadow: Meadow) {
  for index, found in meadow.patches {
    (shown, real) = (covers[index], Cover.of(found))

    // A new year's crop mustn't be shown turning green on its way down to age 0.
    age = min(mix(shown.age, real.age, 0.2), real.age)
    covers[index] = Cover { ..real, snow: mix(shown.snow, real.snow, 0.2), age }
  }
}

// A texture with one pixel for each patch.
pub fn render(edit frame: Frame, covers: [Cover]) -> Texture {
  cells = gpu.Buffer.of(covers)
  frame.render_to_texture(grid.columns, grid.rows, transparent, (edit pass) => {
    pass.fill_with_alpha(:replace, pixel => {
      cell = cells.items()[grid.nearest_spot(pixel.column(), pixel.row()).index()]
      rgba(cell.snow, cell.age, cell.leaf, cell.water)
    })
  })
}

// The site is nudged about, so that the patches' square edges don't show.
pub fn at(covers: Texture, site: Vec2) -> Cover {
  nudge = vec2(noise(site * vec2(0.8, 1.3)), noise(site * 0.9 + 31)) - 0.5
  found = covers.sample((site + nudge * 0.7) / vec2(stage.valley_length, stage.valley_depth))
  Cover { snow: found.r, age: found.g, leaf: found.b, water: found.a }
}

pub fn grass_color(age: F32) -> Rgb {
  thatch
    .mix(sprout, smoothstep(20, tender, age))
    .mix(lush, smoothstep(flowering - 300, flowering + 500, age))
    .mix(coarse, smoothstep(overgrown - 900, overgrown + 200, age))
    .mix(ripe, smoothstep(overgrown, 4300, age))
    .mix(straw, smoothstep(4000, 7000, age))
}
