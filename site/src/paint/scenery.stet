// Where the trees, bushes and rocks stand. Only the crags get in an elk's way.
import shading { Vec2, noise, random, smoothstep, vec2 }
import ../rules/grid { Spot }
import ../rules/terrain
import ./stage { middle_of, valley_depth }

pub type Kind = spruce | aspen | sage | crag

// `seed` is from 0.0 to 1.0, and makes each one a little different.
pub data Prop { kind: Kind, site: Vec2, height: F32, seed: F32 }

// They come in order from far to near.
pub fn props() -> List<Prop> {
  on_slope = List.filled_by(grid.spot_count, index => grid.spot_of(index)).filter_map(prop_on)
  (on_slope + List.filled_by(200, k => prop_on_bank(k))).sorted_by(prop => prop.site.y)
}

fn prop_on(spot: Spot) -> Prop? {
  (seed, chance) = (random(spot.index() * 2), random(spot.index() * 2 + 1))
  site = middle_of(spot) + vec2(seed - 0.5, chance - 0.5) * 0.5
  match terrain.ground_at(spot) {
    :water => none
    :crag => Prop { kind: :crag, site: site + vec2(0, 0.3), height: 0.85 + seed * 0.75, seed }
    :turf => if chance < woodedness(site) { plant_at(site, seed) } else { none }
  }
}

// Groves keep mostly to the far side, where they don't hide the herds.
fn woodedness(site: Vec2) -> F32 {
  grove = smoothstep(0.25, 0.6, noise(site * vec2(0.4, 0.2) + 3))
  (0.015 + grove * (0.025 + smoothstep(3.2, 0, site.y) * 0.9)) * smoothstep(90, 72, site.x)
}

// Sagebrush gives way to aspen as the valley climbs, and aspen to spruce, which is stunted at last.
fn plant_at(site: Vec2, seed: F32) -> Prop {
  zone = site.x + (shading.fract(seed * 17) - 0.5) * 34
  (kind, height): (Kind, F32) = if zone < 8 {
    (:sage, 0.6)
  } else if zone < 40 {
    (:aspen, 2.0)
  } else {
    (:spruce, 2.1)
  }

  stunting = 1 - smoothstep(62, 90, site.x) * 0.5
  Prop { kind, site, height: height * (0.8 + seed * 0.45) * stunting, seed }
}

fn prop_on_bank(k: Int) -> Prop {
  seed = random(k + 5000)
  site = vec2((F32(k) + seed * 2) * 0.51 - 3, valley_depth + 2.6 + random(k + 6000) * 3)
  if k % 7 == 0 {
    return Prop { kind: :crag, site, height: 0.5 + seed * 0.4, seed }
  }

  if k % 3 == 0 {
    return Prop { kind: :sage, site: site - vec2(0, 1.4), height: 0.6, seed }
  }

  plant_at(site + vec2(0, 1), seed)
}

test "a rock stands on each crag of the slope, and on nothing else" {
  rocks = props().filter(prop => prop.kind == :crag and prop.site.y < valley_depth + 1)
  crags = List
    .filled_by(grid.spot_count, index => grid.spot_of(index))
    .filter(spot => terrain.ground_at(spot) == :crag)
  expect rocks.size == crags.size
  expect crags.all(spot => rocks.any(rock => (rock.site - middle_of(spot)).length() < 0.65))
}
