import ./rules/fixtures { bury_madder, opening_day, spots_in }
import ./rules/patch
import ./rules/valley { Valley }

fn madder_in(valley: Valley) -> HerdReport {
  HerdReport.of(valley.herd(:madder), valley.meadow, false)
}

test "a buried herd's label says so, until sunshine melts the drift" {
  var valley = opening_day()
  bury_madder(edit valley)
  for _ in 0..100 { valley.pass_tick() }
  expect madder_in(valley).doing == "Snowed in" and madder_in(valley).score == 62

  // A dab at a time all over, so that no grass is bared early and aged.
  while spots_in(16, 22).any(spot => valley.meadow.at(spot).is_drift()) {
    for spot in spots_in(16, 22) {
      if valley.meadow.at(spot).is_drift() { valley.dab(:sunshine, spot) }
    }
  }

  for elk in valley.herd(:madder).elk {
    expect patch.tender_age <= valley.meadow.at(elk.forager.at).age <= patch.flowering_age
  }

  expect madder_in(valley).doing == "Lingering"
  woven = valley.herd(:madder).band.woven
  while valley.herd(:madder).band.woven == woven { valley.pass_tick() }
  expect valley.herd(:madder).band.picks.last()?.timing == :in_step
}

test "a herd that's buried on the move keeps its mood until its elder stands" {
  var valley = opening_day()
  while not valley.herd(:madder).elk[0].forager.is_moving() { valley.pass_tick() }
  bury_madder(edit valley)
  while valley.herd(:madder).elk[0].forager.is_moving() {
    expect madder_in(valley).doing == "Lingering"
    valley.pass_tick()
  }

  expect madder_in(valley).doing == "Snowed in"
}
