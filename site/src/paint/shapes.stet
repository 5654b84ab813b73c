// Distances from a point to the edges of simple shapes. They're negative inside.
import shading { Vec2, mix, saturate }

pub fn disc(at: Vec2, center: Vec2, radius: F32) -> F32 { (at - center).length() - radius }

pub fn oval(at: Vec2, center: Vec2, radii: Vec2) -> F32 {
  (((at - center) / radii).length() - 1) * min(radii.x, radii.y)
}

// A line with round ends, which tapers from one radius to the other.
pub fn limb(at: Vec2, from: Vec2, to: Vec2, from_radius: F32, to_radius: F32) -> F32 {
  along = saturate((at - from).dot(to - from) / max((to - from).length_squared(), 0.000001))
  (at - from.mix(to, along)).length() - mix(from_radius, to_radius, along)
}

// Joins two shapes, and fills in the corners between them.
pub fn blend(a: F32, b: F32, softness: F32) -> F32 {
  overlap = max(softness - (a - b).abs(), 0) / softness
  min(a, b) - overlap * overlap * softness / 4
}
