// What the page says about the world, in words and numbers.
import ./rules/calendar
import ./rules/grid
import ./rules/terrain
import ./world { World }

pub data Report {
  date: Text = "",
  year: Int = 1,
  place: Text = "",
  center: F32 = 0,
  column: Int = 0,
}

pub fn Report.of(world: World) -> Report {
  column = world.reel.target.round().to_int_clamped(0, grid.columns - 1)
  Report {
    date: calendar.date(world.valley.tick),
    year: world.valley.year,
    place: terrain.place_name(column),
    center: world.reel.center,
    column,
  }
}
