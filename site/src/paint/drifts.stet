// Snow that's too deep to wade. It's painted patch by patch, and not by its depth, since one flake
// more can bar the way.
import gpu
import graphics { Frame, Texture }
import shading {
  Rgb, Vec2, abs, floor, fract, mix, noise, rgb, rgba, sin, smoothstep, srgb, transparent, vec2,
}
import ../rules/grid
import ../rules/meadow { Meadow }
import ./stage { valley_depth, valley_length }

// It's a little bluer than white, since the cloth that it's painted on is a little yellower.
pub const drift_white = rgb(0.98, 1, 1.08)
pub const drift_edge = srgb(0x46628e)
const drift_shadow = srgb(0xadc4e8)

// Each patch has 1.0 if it's a drift, and otherwise 0.0.
pub type Drifts { shown: List<F32> }

pub fn Drifts.of(meadow: Meadow) -> Drifts {
  Drifts { shown: meadow.patches.map(found => F32(Int(found.is_drift()))) }
}

// Easing lets a drift's edge glide.
pub fn Drifts.follow(edit self, meadow: Meadow) {
  for index, found in meadow.patches {
    @shown[index] = mix(@shown[index], F32(Int(found.is_drift())), 0.2)
  }
}

// A texture with one pixel for each patch.
pub fn Drifts.render(self, edit frame: Frame) -> Texture {
  cells = gpu.Buffer.of(@shown)
  frame.render_to_texture(grid.columns, grid.rows, transparent, (edit pass) => {
    pass.fill_with_alpha(:replace, pixel => {
      rgba(cells.items()[grid.nearest_spot(pixel.column(), pixel.row()).index()], 0, 0, 1)
    })
  })
}

// It's over 0.5 inside a drift. Corners are rounded off, but a lone patch keeps most of its area.
pub fn at(drifts: Texture, site: Vec2) -> F32 {
  from_middle = site - 0.5 + (vec2(noise(site * 1.7), noise(site * 1.3 + 17)) - 0.5) * 0.25
  eased = from_middle.map(floor) + from_middle.map(part => smoothstep(0, 1, fract(part)))
  drifts.sample((eased + 0.5) / vec2(valley_length, valley_depth)).r
}

// A drift stands above the ground, so it has a dark edge and a face that's in shadow.
pub fn painted_over(under: Rgb, drifts: Texture, site: Vec2) -> Rgb {
  inside = at(drifts, site)
  if inside < 0.3 { return under }
  face = smoothstep(0.62, 0.42, at(drifts, site + vec2(0.1, 0.28)))
  heaped = drift_white.mix(drift_shadow, max(heap_shade(site), face))
  under.mix(drift_edge.mix(heaped, smoothstep(0.48, 0.58, inside)), smoothstep(0.3, 0.38, inside))
}

// The wind has heaped it into mounds, each with a sharp ridge and a shadow in its lee. They stand
// apart, since lines that run on and on look like waves.
fn heap_shade(site: Vec2) -> F32 {
  var shade: F32 = 0
  for behind in 0..2 {
    rank = floor(site.y / 1.7) + F32(behind - 1)
    along = site.x / 4.6 + rank * 0.382
    seed = noise(vec2(floor(along), rank) * 7)
    height = 1.3 + seed * 1.1
    across = (fract(along) - 0.35 - seed * 0.2) * 4.6
    down = (site.y - rank * 1.7 - fract(seed * 9) * 0.9) / height
    below_crest = down - smoothstep(0, if across < 0 { 1.6 } else { 2.1 }, abs(across))
    in_lee = smoothstep(0, 0.05, across - sin(down * 5.5) * 0.28 + down * 0.3)
    lee = in_lee * smoothstep(1, 0.15, down) * 0.85
    haze = smoothstep(-0.45, 0, below_crest) * smoothstep(1, 0.3, down) * 0.22
    shade = if below_crest > 0 and down < 1 { lee } else { max(shade, haze) }
  }

  shade
}
