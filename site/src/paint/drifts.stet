// Snow that's too deep to wade. It's painted patch by patch, and not by its depth, since one flake
// more can bar the way.
import gpu
import graphics { Frame, Texture }
import shading {
  Rgb, Vec2, abs, floor, fract, mix, noise, rgba, sin, smoothstep, srgb, transparent, vec2,
}
import ../rules/grid
import ../rules/meadow { Meadow }
import ./stage { valley_depth, valley_length }

pub const drift_blue = srgb(0xa3aaf4)
pub const drift_crest = srgb(0xdadcff)
pub const drift_edge = srgb(0x5256a6)

// Each patch has 1.0 if it's a drift, and otherwise 0.0.
pub type Drifts { shown: List<F32> }

pub fn Drifts.of(meadow: Meadow) -> Drifts {
  Drifts { shown: meadow.patches.map(found => F32(Int(found.is_drift()))) }
}

// Easing lets a drift's edge glide.
pub fn Drifts.follow(edit self, meadow: Meadow) {
  for index, found in meadow.patches {
    @shown[index] = mix(@shown[index], F32(Int(found.is_drift())), 0.2)
  }
}

// A texture with one pixel for each patch.
pub fn Drifts.render(self, edit frame: Frame) -> Texture {
  cells = gpu.Buffer.of(@shown)
  frame.render_to_texture(grid.columns, grid.rows, transparent, (edit pass) => {
    pass.fill_with_alpha(:replace, pixel => {
      rgba(cells.items()[grid.nearest_spot(pixel.column(), pixel.row()).index()], 0, 0, 1)
    })
  })
}

// It's over 0.5 inside a drift. Corners are rounded off, but a lone patch keeps most of its area.
pub fn at(drifts: Texture, site: Vec2) -> F32 {
  from_middle = site - 0.5 + (vec2(noise(site * 1.7), noise(site * 1.3 + 17)) - 0.5) * 0.25
  eased = from_middle.map(floor) + from_middle.map(part => smoothstep(0, 1, fract(part)))
  drifts.sample((eased + 0.5) / vec2(valley_length, valley_depth)).r
}

// A drift is ridged by the wind, and has a dark edge.
pub fn painted_over(under: Rgb, drifts: Texture, site: Vec2, shade: F32) -> Rgb {
  inside = at(drifts, site)
  if inside < 0.4 { return under }
  wave = fract(site.y * 0.9 + abs(sin(site.x * 1.3)) * 0.45 + noise(site * 0.6) * 1.2)
  light = smoothstep(0, 0.07, wave) * smoothstep(0.6, 0.07, wave)
  ridged = drift_blue.mix(drift_crest, light * 0.75 + (1 - shade) * 0.25)
  under.mix(drift_edge.mix(ridged, smoothstep(0.55, 0.68, inside)), smoothstep(0.42, 0.47, inside))
}
