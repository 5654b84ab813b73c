// Each elk is played by a puppet, which turns its moves from patch to patch into smooth motion.
import shading { Rgb, Vec2, mix, random, sign, sin, smoothstep, vec2 }
import ../rules/body
import ../rules/elk { Elk }
import ../rules/grid { Spot }
import ../rules/herd { Dye }
import ../rules/valley { Valley }
import ./dyes
import ./stage { middle_of, place_of }

// An elk in a drift sinks by this much of its size, which hides its legs.
const belly_height: F32 = 0.48

pub data ElkId { dye: Dye, number: Int }

// `facing` is 1.0 uphill and -1.0 downhill, and `stride` is the angle that its legs have reached in
// their cycle. `gait` is 0.0 when it stands, and 1.0, 2.0 or 3.0 at a walk, a trot or a bound. The
// fields from `grazing` to `spots` go from 0.0 to 1.0.
pub data Pose {
  site: Vec2,
  color: Rgb,
  size: F32 = 0.2,
  facing: F32 = 1,
  stride: F32 = 0,
  gait: F32 = 0,
  grazing: F32 = 0,
  sunk: F32 = 0,
  plumpness: F32 = 0,
  antlers: F32 = 0,
  spots: F32 = 0,
  is_elder: Bool = false,
  is_ghost: Bool = false,
  opacity: F32 = 0,
}

pub type Troupe { pub readonly poses: Map<ElkId, Pose> = Map() }

pub fn Troupe.new(valley: Valley) -> Troupe {
  var troupe = Troupe {}
  for _ in 0..120 { troupe.follow(valley, 0) }
  troupe
}

// `phase` is how much of the present tick has passed. A puppet whose elk has died fades away.
pub fn Troupe.follow(edit self, valley: Valley, phase: F32) {
  for _, edit pose in @poses { pose.opacity -= 0.01 }
  for herd in valley.herds {
    elder = herd.elder()?.number
    for elk in herd.elk {
      id = ElkId { dye: herd.dye, number: elk.number }
      site = site_of(elk, phase) + id.own_corner()
      edit pose = @poses.get_or_insert(id, Pose { site, color: dyes.color_of(herd.dye) })
      pose.move(elk, site)
      is_in_drift = valley.meadow.at(spot_under(elk)).is_drift()
      pose.sunk = mix(pose.sunk, F32(Int(is_in_drift)), 0.15)
      pose.dress(elk, valley.tick)
      pose.is_elder = elder == elk.number
    }
  }

  @poses.retain((_, pose) => pose.opacity > 0)
}

// The elk whose body is nearest to a place in the painting, if any is there.
pub fn Troupe.elk_at(self, place: Vec2) -> ElkId? {
  var nearest: ElkId? = none, reach: F32 = 0.6
  for id, pose in @poses {
    distance = (place_of(pose.site) - vec2(0, 0.6 - pose.sinking()) * pose.size - place).length()
    if distance < reach { (nearest, reach) = (id, distance) }
  }

  nearest
}

fn site_of(elk: Elk, phase: F32) -> Vec2 {
  walker = elk.forager
  way_left = max(F32(walker.ticks_left) - phase, 0) / F32(walker.pace.ticks)
  middle_of(walker.at).mix(middle_of(walker.came_from), way_left)
}

// Until it's halfway, an elk that's moving is seen on the patch that it's leaving.
fn spot_under(elk: Elk) -> Spot {
  walker = elk.forager
  if walker.ticks_left * 2 > walker.pace.ticks { walker.came_from } else { walker.at }
}

// Elk that share a patch stand in different parts of it.
fn ElkId.own_corner(self) -> Vec2 {
  seed = @number * 6 + Int(@dye) * 2
  (vec2(random(seed), random(seed + 1)) - 0.5) * 0.8
}

fn Pose.move(edit self, elk: Elk, site: Vec2) {
  walker = elk.forager
  travel = (site - @site) * 0.16
  @site += travel
  @stride += travel.length() * (11 - @gait * 2.9)

  gait = if walker.is_moving() { F32(Int(walker.pace) + 1) } else { 0 }
  @gait = mix(@gait, gait, 0.12)

  // In a drift, its muzzle only goes down as far as the snow.
  @grazing = mix(@grazing, if walker.is_moving() { 0 } else { 1 - @sunk * 0.7 }, 0.07)

  climb = F32(walker.at.column - walker.came_from.column)
  @facing = mix(@facing, sign(climb + @facing * 0.5), 0.25)
}

// A bull's antlers grow all spring, and are shed at the end of winter.
fn Pose.dress(edit self, elk: Elk, tick: Int) {
  (size, antlers): (F32, F32) = match elk.kind() {
    :calf => (0.62, 0)
    :cow => (if elk.years == 1 { 0.86 } else { 1 }, 0)
    :bull => (1.1, (0.3 + 0.7 * smoothstep(-400, 1600, F32(tick))) * min(F32(elk.years + 1) / 5, 1))
  }

  @size = mix(@size, size, 0.04)
  @antlers = mix(@antlers, antlers, 0.04)
  @spots = if elk.kind() == :calf { 1 } else { 0 }
  @plumpness = smoothstep(0, 40, F32(elk.forager.body.fat) / F32(body.energy_per_kilogram))
  @opacity = min(@opacity + 0.04, 1)
}

fn Pose.sinking(self) -> F32 { @sunk * belly_height }

// How far off the ground it is in the middle of a bound, or below it in a drift.
pub fn Pose.lift(self) -> F32 {
  smoothstep(2, 3, @gait) * (sin(@stride) + 1) * 0.2 - @sinking()
}
