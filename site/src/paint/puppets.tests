import ../rules/fixtures { grass, pass_until }
import ../rules/meadow { Meadow }
import ../rules/valley { with_meadow }
import ../rules/valleys { Valleys }

test "every elk has a puppet that keeps up with it, newborn calves included" {
  var valleys = Valleys()
  pass_until(edit valleys, 1, 1400)
  var troupe = Troupe(valleys.painted)
  for _ in 0..100 {
    valleys.pass_tick()
    valley = valleys.painted
    for step in 0..6 { troupe.follow(valley, F32(step) / 6) }
    for herd in valley.herds {
      for elk in herd.elk {
        pose = troupe.poses[ElkId { dye: herd.dye, number: elk.number }]
        expect (pose.site - middle_of(elk.forager.at)).max_abs_component() < 1.5
      }
    }
  }

  expect troupe.poses.size == valleys.painted.herds.sum(herd => herd.elk.size)
  expect troupe.poses.any((_, pose) => pose.spots == 1)
  expect troupe.poses.count((_, pose) => pose.is_elder) == 3
}

test "an elk is sunk in 601 of snow, and not in 600" {
  id = ElkId { dye: :madder, number: 0 }
  for (snow, lift) in [(600, 0.0), (601, -0.48)] {
    troupe = Troupe(with_meadow(Valley(), Meadow(_ => grass(500, snow: snow))))
    expect F64(troupe.poses[id].lift()).is_near(lift, 0.001)
  }
}
