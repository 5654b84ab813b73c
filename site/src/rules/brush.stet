// The weather that the viewer paints onto the slope, and wipes off it.
import ./grid { Spot }
import ./laws
import ./meadow { Meadow, is_no_younger }
import ./patch { Patch }

pub type Paint = sunshine | snow

pub table Brush | label: Str  | paint: Paint? {
  sunshine      | "Sunshine"  | :sunshine
  snow          | "Late snow" | :snow
  wipe          | "Wipe"      | none
}

// Where a dab is centered. That may be off the slope, but some patch is always within its reach.
pub data Center { column: Int, row: Int }
  where -1 <= column < grid.columns + 1 and -2 <= row < grid.rows + 2

pub fn Center.at(column: Int, row: Int) -> Center? {
  claim (result is not none) == any spot: Spot { laws.is_in_reach(spot, column, row) }
  claim if result is some(center) { center.column == column and center.row == row }

  nearest = grid.nearest_spot(column, row)
  is_near =
    nearest.column - 1 <= column <= nearest.column + 1 and nearest.row - 2 <= row <= nearest.row + 2
  if is_near { Center { column, row } } else { none }
}

// What one dab does at its center. Sunshine is gentle on bare grass, so that there's time to lift
// the brush while the grass is still tender.
const snow_added = 100
const snow_melted = 110
const warmth_added = 11

// A dab changes nothing beyond its reach, and always does something within it if it can. Snow only
// deepens the snow. Sunshine only melts it, or ages grass that's bare.
spec fn is_dabbed(now: Patch, was: Patch, paint: Paint, spot: Spot, center: Center) -> Bool {
  if not laws.is_in_reach(spot, center.column, center.row) { return now == was }
  if paint == :snow {
    return now.age == was.age and (now.snow > was.snow or now.snow == 3000)
  }

  if was.snow > 0 { return now.age == was.age and now.snow < was.snow }
  is_center = spot.column == center.column and spot.row == center.row
  now.snow == 0 and (now.age > was.age or now.age == 8000 or not is_center)
}

pub fn dab(edit meadow: Meadow, paint: Paint, center: Center) {
  claim is_no_younger(meadow, old meadow)
  claim laws.has_same_turf(meadow, old meadow)
  claim every index in 0..grid.spot_count {
    is_dabbed(
      meadow.patches[index],
      (old meadow).patches[index],
      paint,
      grid.spot_of(index),
      center,
    )
  }

  for index in 0..grid.spot_count {
    invariant every done in 0..index {
      is_dabbed(meadow.patches[done], (old meadow).patches[done], paint, grid.spot_of(done), center)
    }

    invariant every later in index..grid.spot_count {
      meadow.patches[later] == (old meadow).patches[later]
    }

    spot = grid.spot_of(index)
    percent = strength(spot, center)
    if percent == 0 { continue }
    match paint {
      :snow => meadow.add_snow(spot, snow_added * percent / 100)
      :sunshine if meadow.at(spot).snow > 0 => meadow.warm(spot, snow_melted * percent / 100)
      :sunshine => meadow.warm(spot, warmth_added * percent / 100)
    }
  }
}

spec fn is_wiped_at(
  index: grid.Index,
  now: Meadow,
  was: Meadow,
  unpainted: Meadow,
  center: Center,
) -> Bool {
  wanted = unpainted.patches[index].snow_and_age()
  laws.is_wiped(now.patches[index], was.patches[index], wanted, grid.spot_of(index), center)
}

// A wipe reaches as far as a dab does, and is as thorough at its edge as at its center.
pub fn wipe(edit meadow: Meadow, unpainted: Meadow, center: Center) {
  claim every index in 0..grid.spot_count {
    is_wiped_at(index, meadow, old meadow, unpainted, center)
  }

  for index in 0..grid.spot_count {
    // The patches so far are done, and the rest are untouched.
    invariant every done in 0..index { is_wiped_at(done, meadow, old meadow, unpainted, center) }
    invariant every later in index..grid.spot_count {
      meadow.patches[later] == (old meadow).patches[later]
    }

    spot = grid.spot_of(index)
    if strength(spot, center) > 0 { meadow.wipe(spot, unpainted.at(spot)) }
  }
}

// The brush reaches over more rows than columns, since the painting foreshortens the rows.
fn strength(spot: Spot, center: Center) -> Size {
  claim (result > 0) == laws.is_in_reach(spot, center.column, center.row)

  (across, down) = (spot.column - center.column, spot.row - center.row)
  max(100 - across * across * 35 - down * down * 14, 0)
}
