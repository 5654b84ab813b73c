// Where things are in the painting, and which part of it is in view. A patch is one unit wide, and
// y runs down. A place on the ground is a `site`, whose x counts columns and whose y counts rows.
import shading { Camera2d, Rgb, Rgba, Vec2, saturate, sin, smoothstep, vec2 }
import ../rules/brush { Center }
import ../rules/calendar
import ../rules/grid { Spot }

pub const valley_length: F32 = F32(grid.columns)
pub const valley_depth: F32 = F32(grid.rows)
pub const row_height: F32 = 0.54

// The painting runs this far past each end of the valley, so that the rolls don't hide any of it.
const margin: F32 = 1.6

// `center` is the x in the middle of the view, and `pixel` is the width of one of the screen's.
// `time` is in seconds, and `tick` is how far the valley's year has got.
pub data Stage { center: F32, size: Vec2, pixel: F32 = 0.02, time: F32 = 0, tick: F32 = 0 }

// A narrow window shows more sky, so that it still has room for a herd.
pub fn view_size(aspect: F32) -> Vec2 {
  width = (12.5 * aspect).clamp(13, 60)
  vec2(width, width / aspect)
}

// The nearest center from which the view doesn't run off either end of the painting.
pub fn clamp_center(center: F32, view_width: F32) -> F32 {
  center.clamp(view_width / 2 - margin, valley_length + margin - view_width / 2)
}

pub fn rise(x: F32) -> F32 { x * 0.085 + sin(x * 0.23) * 0.3 + sin(x * 0.51 + 1) * 0.14 }

pub fn middle_of(spot: Spot) -> Vec2 { vec2(F32(spot.column) + 0.5, F32(spot.row) + 0.5) }

pub fn place_of(site: Vec2) -> Vec2 { vec2(site.x, site.y * row_height - rise(site.x)) }

pub fn site_at(place: Vec2) -> Vec2 { vec2(place.x, (place.y + rise(place.x)) / row_height) }

// It's none for a site that's so far off the slope that a brush there reaches no patch.
pub fn dab_center_at(site: Vec2) -> Center? {
  Center.at(site.x.floor().to_int_clamped(), site.y.floor().to_int_clamped())
}

// The view climbs steadily with the valley, and ignores its bumps.
pub fn Stage.horizon(self) -> F32 { @center * -0.085 }

pub fn Stage.camera(self) -> Camera2d {
  bottom = @horizon() + 6.3 + @size.y * 0.12
  Camera2d { top_left: vec2(@center - @size.x / 2, bottom - @size.y), size: @size }
}

// Whether something that stands on this site could reach into the view.
pub fn Stage.shows(self, site: Vec2) -> Bool { (site.x - @center).abs() < @size.x / 2 + 2 }

// `uv` runs from (0, 0) to (1, 1) across the view.
pub fn Stage.place_at(self, uv: Vec2) -> Vec2 { @camera().top_left + uv * @size }

// The share of a pixel that a shape fills, given the distance to its edge, which is negative
// inside.
pub fn Stage.pixel_share(self, distance: F32) -> F32 { saturate(0.5 - distance / (@pixel * 1.3)) }

// These two go from 0.0 to 1.0 and back as their seasons come and go.
pub fn Stage.autumn(self) -> F32 {
  begins = F32(calendar.autumn_begins)
  smoothstep(begins - 150, begins + 100, @tick) * (1 - @winter())
}

pub fn Stage.winter(self) -> F32 { smoothstep(3000, 3400, @tick) + smoothstep(250, 0, @tick) }

// The old grass dies back to thatch as the year ends, so that the new crop begins without a jump.
pub fn Stage.withering(self) -> F32 { smoothstep(3400, F32(calendar.ticks_per_year), @tick) }

// Lays a coat of paint over what's there. Both `under` and the result are premultiplied.
pub fn coat(under: Rgba, color: Rgb, share: F32) -> Rgba { under.mix(color.opaque(), share) }

test "a site on the ground is found again from its place in the painting" {
  for site in [vec2(0, 0), vec2(40.5, 3.25), vec2(96, 12)] {
    expect (site_at(place_of(site)) - site).length() < 0.001
  }
}
