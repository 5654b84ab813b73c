// The weather that the viewer paints onto the slope.
import ./grid { Spot }
import ./laws
import ./meadow { Meadow, is_no_younger }

pub table Paint | label: Str {
  sunshine      | "Sunshine"
  snow          | "Late snow"
}

// What one dab does at its center. Sunshine is gentle on bare grass, so that there's time to lift
// the brush while the grass is still tender.
const snow_added = 100
const snow_melted = 110
const warmth_added = 11

pub fn dab(edit meadow: Meadow, paint: Paint, center: Spot) {
  claim is_no_younger(meadow, old meadow)
  claim laws.has_same_turf(meadow, old meadow)

  for index in 0..grid.spot_count {
    spot = grid.spot_of(index)
    percent = strength(spot, center)
    if percent == 0 { continue }
    match paint {
      :snow => meadow.add_snow(spot, snow_added * percent / 100)
      :sunshine if meadow.at(spot).snow > 0 => meadow.warm(spot, snow_melted * percent / 100)
      :sunshine => meadow.warm(spot, warmth_added * percent / 100)
    }
  }
}

// The brush reaches over more rows than columns, since the painting foreshortens the rows.
fn strength(spot: Spot, center: Spot) -> Size {
  (across, down) = (spot.column - center.column, spot.row - center.row)
  max(100 - across * across * 35 - down * down * 14, 0)
}
