// Simple meadows and valleys for other tests to use.
import ./grid { Spot }
import ./meadow { Meadow }
import ./patch { Age, Patch, Snow }
import ./valley { Valley }

pub fn spot(column: grid.Column, row: grid.Row) -> Spot { Spot { column, row } }

pub fn grass(age: Age, snow: Snow = 0) -> Patch {
  var found = Patch(:turf, 0)
  found.warm(age)
  found.add_snow(snow)
  found
}

// Bare turf from end to end, with grass that's all of one age.
pub fn lawn(age: Age) -> Meadow { Meadow(_ => grass(age)) }

// April 12 of the first year.
pub fn opening_day() -> Valley {
  var valley = Valley()
  for _ in 0..560 { valley.pass_tick() }
  valley
}

pub fn spots_in(first: grid.Column, last: grid.Column) -> List<Spot> {
  List
    .filled_by(grid.spot_count, index => grid.spot_of(index))
    .filter(found => first <= found.column <= last)
}

// Brushes the deepest of drifts right across the valley, where Madder is on the opening day.
pub fn bury_madder(edit valley: Valley) {
  while spots_in(16, 22).any(found => valley.meadow.at(found).snow < patch.deepest_snow) {
    for center in spots_in(17, 21) { valley.dab(:snow, center) }
  }
}
