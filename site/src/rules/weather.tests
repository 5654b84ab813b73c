fn meadow_at(tick: Int, spring: Spring = :steady) -> Meadow {
  var grass = winter_meadow()
  for passed in 0..tick { pass_tick(edit grass, passed, spring) }
  grass
}

fn best_columns(grass: Meadow) -> List<Int> {
  List
    .filled_by(grid.columns, column => column)
    .filter(column => patch.quality(grass.at(Spot { column, row: 6 }).age) == 100)
}

test "the best grass is a narrow band that climbs the valley" {
  var highest = 0
  for tick in [300, 900, 1500, 2100] {
    band = best_columns(meadow_at(tick))
    expect 3 <= band.size <= 6
    expect band[0] > highest
    highest = band[band.size - 1]
  }

  expect highest > 80
}

test "by June, a sudden spring is ahead of a steady one, and a late spring is behind" {
  reached = [Spring.late, Spring.steady, Spring.sudden].map(
    spring => best_columns(meadow_at(1440, spring))[0]
  )
  expect reached[0] < reached[1] < reached[2]
}

test "the year ends with spent grass, under the same snow that the next begins with" {
  grass = meadow_at(calendar.ticks_per_year, spring_of(each(1..5)))
  expect grass.patches.all(found => found.age > patch.coarse_age)
  expect grass.patches.map(found => found.snow) == winter_meadow().patches.map(found => found.snow)
}
