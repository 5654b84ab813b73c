// The weather that comes without the viewer's help. The thaw climbs the valley all spring, and the
// snow comes back down it in the fall.
import ./calendar { Tick }
import ./grid { Spot }
import ./laws
import ./meadow { Meadow, is_no_younger }
import ./patch { Patch, Snow }
import ./terrain

const warmth_per_tick = 8
const snowfall_per_tick = 4

// The thaw is `delay` ticks late in starting, and then takes `pace` ticks to climb each column.
// `patchiness` is how far the sunny slopes run ahead of the shaded ones.
pub table Spring | title: Str        | delay: Int | pace: Int | patchiness: Int {
  steady         | "a steady spring" | 0          | 23        | 2
  patchy         | "a patchy spring" | 0          | 23        | 14
  sudden         | "a sudden spring" | 40         | 19        | 4
  late           | "a late spring"   | 130        | 22        | 6
}

pub fn spring_of(year: Int) -> Spring { Spring.all[(year - 1).floor_mod(Spring.all.size)] }

// A new year's meadow, with its grass still to sprout under the winter's snow.
pub fn winter_meadow() -> Meadow {
  claim every spring: Spring { is_left_to_itself(result, spring, 0) }

  Meadow(spot => Patch(terrain.ground_at(spot), winter_snow(spot)))
}

// Only the foot of the valley stays shallow enough to walk in.
fn winter_snow(spot: Spot) -> Snow { min(240 + spot.column * 22, 1000) }

// The tick at which a spot's snow begins to melt. The far rows face the sun, and go first.
fn thaw_begins(spot: Spot, spring: Spring) -> Int {
  roughness = (spot.column * 7 + spot.row * spot.row * 5) % 13 * 2
  shade = ((spot.column + spot.row * 2) % 18 - 9).abs() - 4
  spring.delay
    + spot.column * spring.pace
    + spot.row * 5
    + shade * spring.patchiness
    + roughness
    - 70
}

pub fn first_snow(column: Int) -> Int { 3500 - column * 7 }

// Snow holds grass at its age, and leaf grows back by 6. By August the thaw has reached every
// patch, and no snow falls until October.
spec fn is_weathered(now: Patch, was: Patch, tick: Tick) -> Bool {
  has_thawed = if was.snow > 0 { now.snow < was.snow } else { now.age > was.age or now.age == 8000 }
  now.ground == was.ground
    and now.leaf == min(was.leaf + 6, 3000)
    and (was.snow == 0 or now.age == was.age)
    and (tick >= laws.october_1 or now.snow <= was.snow)
    and (tick < laws.august_1 or tick >= laws.october_1 or has_thawed)
}

// The snow and the age of grass that the weather alone has given a spot, `ticks` into a year.
pub spec fn left_to_itself(spot: Spot, spring: Spring, ticks: Int) -> (Int, Int) {
  if ticks <= 0 { return (winter_snow(spot), 0) }
  after_tick(left_to_itself(spot, spring, ticks - 1), spot, spring, ticks - 1)
}

spec fn after_tick(was: (Int, Int), spot: Spot, spring: Spring, tick: Int) -> (Int, Int) {
  (snow, age) = was
  if tick >= first_snow(spot.column) { return (max(snow, min(snow + 4, winter_snow(spot))), age) }
  if tick < thaw_begins(spot, spring) { return was }
  if snow > 0 { (max(snow - 8, 0), age) } else { (0, min(age + 8, 8000)) }
}

pub spec fn is_left_to_itself(meadow: Meadow, spring: Spring, ticks: Int) -> Bool {
  every index in 0..grid.spot_count {
    meadow.patches[index].snow_and_age() == left_to_itself(grid.spot_of(index), spring, ticks)
  }
}

pub fn pass_tick(edit meadow: Meadow, tick: Tick, spring: Spring) {
  claim is_no_younger(meadow, old meadow)
  claim if is_left_to_itself(old meadow, spring, tick) {
    is_left_to_itself(meadow, spring, tick + 1)
  }

  claim every index in 0..grid.spot_count {
    is_weathered(meadow.patches[index], (old meadow).patches[index], tick)
  }

  for index in 0..grid.spot_count {
    invariant every done in 0..index {
      is_weathered(meadow.patches[done], (old meadow).patches[done], tick)
    }

    invariant every done in 0..index {
      meadow.patches[done].snow_and_age()
        == after_tick((old meadow).patches[done].snow_and_age(), grid.spot_of(done), spring, tick)
    }

    invariant every later in index..grid.spot_count {
      meadow.patches[later] == (old meadow).patches[later]
    }

    spot = grid.spot_of(index)
    meadow.regrow(spot)
    if tick >= first_snow(spot.column) {
      shortfall = winter_snow(spot) - meadow.at(spot).snow
      meadow.add_snow(spot, shortfall.clamp(0, snowfall_per_tick))
    } else if tick >= thaw_begins(spot, spring) {
      meadow.warm(spot, warmth_per_tick)
    }
  }
}
