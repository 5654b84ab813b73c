// One patch of the valley: its ground, the snow on it, and this year's grass.

pub const deepest_snow = 3000
pub const full_leaf = 3000

// An elk can't wade into snow that's any deeper than this.
pub const wading_depth = 600

// Grass ages by the warmth that it has had, and not by the calendar. These ages are its milestones.
pub const tender_age = 300
pub const flowering_age = 1100
pub const coarse_age = 2600
pub const straw_age = 8000

pub type Snow = Int where 0 <= it <= deepest_snow
pub type Leaf = Int where 0 <= it <= full_leaf
pub type Age = Int where 0 <= it <= straw_age
pub type Percent = Int where 0 <= it <= 100

// The energy in one mouthful. Body fat is counted in the same unit.
pub type Intake = Int where 0 <= it <= 10_000

pub type Ground = turf | crag | water

// `age` is 0 until the grass sprouts, and until then the only `leaf` is last year's thatch.
pub type Patch {
  pub readonly ground: Ground,
  pub readonly snow: Snow,
  pub readonly age: Age = 0,
  pub readonly leaf: Leaf = full_leaf,
}

pub fn Patch.new(ground: Ground, snow: Snow) -> Patch { Patch { ground, snow } }

// How nourishing grass is. It rises quickly after sprouting, and then fades for a long time.
pub fn quality(age: Age) -> Percent {
  claim (result == 100) == (300 <= age <= 1100)
  claim result >= 15

  if age < tender_age { return 15 + 85 * age / tender_age }
  if age <= flowering_age { return 100 }
  if age < coarse_age {
    return 40 + 60 * (coarse_age - age) / (coarse_age - flowering_age)
  }

  15 + 25 * (straw_age - age) / (straw_age - coarse_age)
}

pub proof fn older_grass_is_never_better(younger: Age, older: Age) {
  claim if tender_age <= younger <= older { quality(older) <= quality(younger) }
}

pub proof fn shoots_improve_until_tender(younger: Age, older: Age) {
  claim if younger <= older <= tender_age { quality(younger) <= quality(older) }
}

pub spec fn Patch.snow_and_age(self) -> (Int, Int) { (@snow, @age) }

pub fn Patch.is_drift(self) -> Bool { @snow > wading_depth }

// The leaving rule rests on this, so its claim spells out the depth and shares nothing with it.
pub fn Patch.is_passable(self) -> Bool {
  claim result == (@ground != :crag and @ground != :water and @snow <= 600)

  @ground == :turf and not @is_drift()
}

// Warmth melts the snow first, and only reaches the grass once the ground is bare.
pub fn Patch.warm(edit self, warmth: Size) {
  claim @age >= old @age
  claim if old @snow > 0 { @age == old @age }

  if @snow > 0 { @snow = max(@snow - warmth, 0) } else { @age = min(@age + warmth, straw_age) }
}

pub fn Patch.add_snow(edit self, depth: Size) { @snow = min(@snow + depth, deepest_snow) }

// It takes the snow and the age of `unpainted`, except that grass never grows younger.
pub fn Patch.wipe(edit self, unpainted: Patch) {
  (@snow, @age) = (unpainted.snow, max(@age, unpainted.age))
}

// Cropped grass fills out again, but it's as old as it was.
pub fn Patch.regrow(edit self) { @leaf = min(@leaf + 6, full_leaf) }

// A mouthful is a thirtieth of the leaf, or a forty-fifth if there's snow to dig through.
pub spec fn share_of(leaf: Int, snow: Int) -> Int {
  if snow == 0 { leaf / 30 } else { leaf / 45 }
}

// A mouthful is a share of what's left, so a patch gives less the longer it's grazed.
fn Patch.mouthful(self) -> Percent {
  @leaf / (if @snow > 0 { 45 } else { 30 })
}

pub fn Patch.next_bite(self) -> Intake {
  claim result == share_of(@leaf, @snow) * quality(@age)

  @mouthful() * quality(@age)
}

pub spec fn Patch.bitten(self) -> Patch { Patch { ..self, leaf: @leaf - share_of(@leaf, @snow) } }

pub fn Patch.bite(edit self) -> Intake {
  claim result == old @next_bite() and identical(self, (old self).bitten())

  // No energy comes from nowhere: what's eaten is what the leaf that's gone was worth.
  claim result == (old @leaf - @leaf) * quality(@age)

  intake = @next_bite()
  @leaf -= @mouthful()
  intake
}
