// One year's grass, over the whole valley. Other modules can only change it by these methods, and
// none of them makes any grass younger.
import ./grid { Spot, spot_count }
import ./patch { Intake, Patch }

pub type Meadow { pub readonly patches: List<Patch> } where patches.size == spot_count

pub fn Meadow.new(patch_at: fn(Spot) -> Patch) -> Meadow {
  Meadow { patches: List.filled_by(spot_count, index => patch_at(grid.spot_of(index))) }
}

pub fn Meadow.at(self, spot: Spot) -> Patch {
  claim result == @patches[spot.row * 96 + spot.column]

  @patches[spot.index()]
}

pub spec fn is_no_younger(after: Meadow, before: Meadow) -> Bool {
  every index in 0..spot_count { after.patches[index].age >= before.patches[index].age }
}

pub fn Meadow.warm(edit self, spot: Spot, warmth: Size) {
  claim is_no_younger(self, old self)

  @patches[spot.index()].warm(warmth)
}

pub fn Meadow.add_snow(edit self, spot: Spot, depth: Size) {
  claim is_no_younger(self, old self)

  @patches[spot.index()].add_snow(depth)
}

pub fn Meadow.wipe(edit self, spot: Spot, unpainted: Patch) {
  claim is_no_younger(self, old self)

  @patches[spot.index()].wipe(unpainted)
}

pub fn Meadow.regrow(edit self, spot: Spot) {
  claim is_no_younger(self, old self)

  @patches[spot.index()].regrow()
}

pub spec fn Meadow.bitten(self, spot: Spot) -> Meadow {
  Meadow { patches: @patches.with_item_at(spot.index(), @at(spot).bitten()) }
}

pub fn Meadow.bite(edit self, spot: Spot) -> Intake {
  claim result == (old self).at(spot).next_bite() and identical(self, (old self).bitten(spot))
  claim is_no_younger(self, old self)

  @patches[spot.index()].bite()
}
