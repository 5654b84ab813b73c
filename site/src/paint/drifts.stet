// How snow that's too deep to wade is painted.
import shading { Rgb, Vec2, abs, floor, fract, noise, rgb, sin, smoothstep, srgb, vec2 }
import ./cover { CoverMap }

// It's a little bluer than white, since the cloth that it's painted on is a little yellower.
pub const drift_white = rgb(0.98, 1, 1.08)
pub const drift_edge = srgb(0x46628e)
const drift_shadow = srgb(0xadc4e8)

// A drift stands above the ground, so it has a dark edge and a face that's in shadow.
pub fn painted_over(under: Rgb, cover_map: CoverMap, site: Vec2) -> Rgb {
  inside = cover_map.drift_at(site)
  if inside < 0.3 { return under }
  face = smoothstep(0.62, 0.42, cover_map.drift_at(site + vec2(0.1, 0.28)))
  heaped = drift_white.mix(drift_shadow, max(heap_shade(site), face))
  under.mix(drift_edge.mix(heaped, smoothstep(0.48, 0.58, inside)), smoothstep(0.3, 0.38, inside))
}

// The wind has heaped it into mounds, each with a sharp ridge and a shadow in its lee. They stand
// apart, since lines that run on and on look like waves.
fn heap_shade(site: Vec2) -> F32 {
  var shade: F32 = 0
  for behind in 0..2 {
    rank = floor(site.y / 1.7) + F32(behind - 1)
    along = site.x / 4.6 + rank * 0.382
    seed = noise(vec2(floor(along), rank) * 7)
    height = 1.3 + seed * 1.1
    across = (fract(along) - 0.35 - seed * 0.2) * 4.6
    down = (site.y - rank * 1.7 - fract(seed * 9) * 0.9) / height
    below_crest = down - smoothstep(0, if across < 0 { 1.6 } else { 2.1 }, abs(across))
    in_lee = smoothstep(0, 0.05, across - sin(down * 5.5) * 0.28 + down * 0.3)
    lee = in_lee * smoothstep(1, 0.15, down) * 0.85
    haze = smoothstep(-0.45, 0, below_crest) * smoothstep(1, 0.3, down) * 0.22
    shade = if below_crest > 0 and down < 1 { lee } else { max(shade, haze) }
  }

  shade
}
