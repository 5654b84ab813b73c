// The lie of the land, which is the same every year.
import ./grid { Column, Spot }
import ./patch { Ground }

// Each character is one patch: `#` is a crag, `~` is water, and the rest is turf.
const map = """
  ................................####.........................###..............####...........###
  ...................~~~~.........###...........................#................###............##
  ..................~~~~~~~........##.............................................#.......~~~....#
  ....................~~~~.........#......................................................~~~~....
  ..............................................~~~~~.............................................
  ............................................~~~~~~~~~..........##...............................
  .............................................~~~~~~~~~........####..............................
  ................................................~~~~...........##...............................
  .~~~..............................##....................................~~~~....................
  .~~~~~.........##................###...................................~~~~~~~..................
  ..~~~...........##................###....................................~~~~......##..........#
  ..................................####..........................###...............####........##
  """

pub fn ground_at(spot: Spot) -> Ground {
  match map[spot.row * (grid.columns + 1) + spot.column] {
    '#' => :crag
    '~' => :water
    else => :turf
  }
}

pub table place_name(column: Column) -> Str {
  0..=14  => "Sage Flats"
  15..=29 => "Beaver Meadow"
  30..=39 => "The Narrows"
  40..=57 => "Long Lake"
  58..=69 => "Split Rock"
  70..=83 => "Timberline"
  else    => "Summer Basin"
}
