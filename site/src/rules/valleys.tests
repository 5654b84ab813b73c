import ./fixtures { opening_valleys, paint_wall_until, pass_until, shine_uphill, spot }
import ./herd { Dye }
import ./valley { new_valley_at }

fn scores(valley: Valley) -> List<Int> { valley.herds.map(herd => herd.band.score()) }

fn Valleys.both_scores(self) -> (List<Int>, List<Int>) {
  alone = @alone else panic("the year isn't painted")
  (scores(@painted), scores(alone.valley))
}

test "behind the wall, Madder is held up while its left-alone herd climbs on and calves" {
  var valleys = opening_valleys()
  paint_wall_until(edit valleys, 1500)
  expect valleys.painted.herd(:madder).elk.map(elk => Int(elk.forager.at.column))
    == List.filled(7, 28)

  alone = valleys.alone else panic("the year isn't painted")
  ghosts = alone.valley.herd(:madder).elk
  expect ghosts.size == 9 and ghosts.all(elk => 54 <= elk.forager.at.column <= 58)
}

test "each year's left-alone valley starts from the painted one" {
  set_time_limit(4m)
  var valleys = opening_valleys()
  paint_wall_until(edit valleys, 2400)
  expect valleys.both_scores() == ([45, 39, 36], [92, 73, 51])

  pass_until(edit valleys, 2, 0)
  expect valleys.alone is none
  paint_wall_until(edit valleys, 2400)
  expect valleys.both_scores() == ([50, 42, 45], [94, 72, 63])
}

test "careful sunshine lifts Saffron by ten points, and even one dab lifts Indigo by three" {
  var careful = opening_valleys(), once = opening_valleys()
  shine_uphill(edit careful)
  expect careful.both_scores() == ([92, 79, 61], [92, 73, 51])

  once.dab(:sunshine, spot(23, 9))
  pass_until(edit once, 1, 2400)
  expect once.both_scores() == ([92, 76, 51], [92, 73, 51])
}

// It lands on a herd's first elk, where it can make a difference, and then some ticks pass.
data Stroke { dye: Dye, paint: Paint, dabs: Dabs, ticks: Ticks }
type Dabs = Int where 0 <= it <= 12
type Ticks = Int where 0 <= it <= 30

// The model runs both valleys all the time, as README.md describes them.
test "two plain valleys agree with these, whatever is painted around the new year" (
  strokes: [Stroke; 8],
) {
  set_time_limit(10m)
  var valleys = Valleys { painted: new_valley_at(3540) }, is_painted = false
  var painted = copy valleys.painted, alone = copy valleys.painted
  for stroke in strokes {
    center = painted.herd(stroke.dye).elk[0].forager.at
    for _ in 0..stroke.dabs {
      valleys.dab(stroke.paint, center)
      painted.dab(stroke.paint, center)
      is_painted = true
    }

    for _ in 0..stroke.ticks {
      valleys.pass_tick()
      painted.pass_tick()
      alone.pass_tick()
      if painted.tick == 0 { (alone, is_painted) = (copy painted, false) }
    }

    expect valleys.painted == painted and (valleys.alone is not none) == is_painted
    expect (valleys.alone?.valley else valleys.painted) == alone
  }
}
