// Simple meadows for other tests to use.
import ./grid { Spot }
import ./meadow { Meadow }
import ./patch { Age, Patch }

pub fn spot(column: grid.Column, row: grid.Row) -> Spot { Spot { column, row } }

pub fn grass(age: Age) -> Patch {
  var found = Patch(:turf, 0)
  found.warm(age)
  found
}

// Bare turf from end to end, with grass that's all of one age.
pub fn lawn(age: Age) -> Meadow { Meadow(_ => grass(age)) }
