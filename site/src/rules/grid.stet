// Places in the valley. Columns climb from the winter range to the summit, and rows run from the
// far side of the slope to the near side.

pub const columns = 96
pub const rows = 12
pub const spot_count = columns * rows

pub type Column = Int where 0 <= it < columns
pub type Row = Int where 0 <= it < rows
pub type Index = Int where 0 <= it < spot_count

pub data Spot { column: Column, row: Row }

pub fn Spot.index(self) -> Index { @row * columns + @column }

pub fn spot_of(index: Index) -> Spot { Spot { column: index % columns, row: index / columns } }

// No two spots share a patch, and every patch is some spot's.
pub proof fn spots_and_indexes_pair_up(spot: Spot, index: Index) {
  claim spot_of(spot.index()) == spot and spot_of(index).index() == index
}

pub fn nearest_spot(column: Int, row: Int) -> Spot {
  Spot { column: column.clamp(0, columns - 1), row: row.clamp(0, rows - 1) }
}

// A diagonal step counts as one.
pub fn Spot.steps_to(self, other: Spot) -> Int {
  claim (result == 1)
    == (self != other and -1 <= @column - other.column <= 1 and -1 <= @row - other.row <= 1)

  max((@column - other.column).abs(), (@row - other.row).abs())
}

// The eight spots around this one. At the valley's edge, some of them repeat or are this spot.
pub fn Spot.around(self) -> [Spot; 8] {
  [
    nearest_spot(@column + 1, @row),
    nearest_spot(@column - 1, @row),
    nearest_spot(@column + 1, @row - 1),
    nearest_spot(@column + 1, @row + 1),
    nearest_spot(@column - 1, @row - 1),
    nearest_spot(@column - 1, @row + 1),
    nearest_spot(@column, @row - 1),
    nearest_spot(@column, @row + 1),
  ]
}
