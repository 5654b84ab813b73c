// Simple meadows and valleys for other tests to use.
import ./brush { Center }
import ./calendar { Tick }
import ./grid { Spot }
import ./meadow { Meadow }
import ./patch { Age, Patch, Snow }
import ./valley { Valley }
import ./valleys { Valleys }

pub fn spot(column: grid.Column, row: grid.Row) -> Spot { Spot { column, row } }

pub fn over(at: Spot) -> Center { Center { column: at.column, row: at.row } }

pub fn grass(age: Age, snow: Snow = 0) -> Patch {
  var found = Patch(:turf, 0)
  found.warm(age)
  found.add_snow(snow)
  found
}

// Bare turf from end to end, with grass that's all of one age.
pub fn lawn(age: Age) -> Meadow { Meadow(_ => grass(age)) }

// April 12 of the first year.
pub fn opening_day() -> Valley {
  var valley = Valley()
  for _ in 0..560 { valley.pass_tick() }
  valley
}

pub fn spots_in(first: grid.Column, last: grid.Column) -> List<Spot> {
  List
    .filled_by(grid.spot_count, index => grid.spot_of(index))
    .filter(found => first <= found.column <= last)
}

// Brushes the deepest of drifts right across the valley, where Madder is on the opening day.
pub fn bury_madder(edit valley: Valley) {
  while spots_in(16, 22).any(found => valley.meadow.at(found).snow < patch.deepest_snow) {
    for center in spots_in(17, 21) { valley.dab(:snow, over(center)) }
  }
}

pub fn opening_valleys() -> Valleys {
  var valleys = Valleys()
  pass_until(edit valleys, 1, 560)
  valleys
}

pub fn pass_until(edit valleys: Valleys, year: Int, tick: Tick) {
  while (valleys.painted.year, valleys.painted.tick) < (year, tick) { valleys.pass_tick() }
}

// The wall is ten dabs of late snow on each patch of column 30, every 184 ticks from 560 to August.
pub fn paint_wall_until(edit valleys: Valleys, end: Tick) {
  for tick in valleys.painted.tick..end {
    if 560 <= tick < 2400 and (tick - 560) % 184 == 0 {
      for center in spots_in(30, 30) {
        for _ in 0..10 { valleys.dab(:snow, over(center)) }
      }
    }

    valleys.pass_tick()
  }
}

// From the opening day to August, sunshine climbs a column every 23 ticks.
pub fn shine_uphill(edit valleys: Valleys) {
  for column in 12..=91 {
    for row in [1, 5] {
      for _ in 0..30 { valleys.dab(:sunshine, over(spot(column, row))) }
    }

    for _ in 0..23 { valleys.pass_tick() }
  }
}
