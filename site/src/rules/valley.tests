fn Valley.pass_ticks(edit self, ticks: Int) {
  for _ in 0..ticks { @pass_tick() }
}

fn Valley.columns(self) -> List<Int> {
  @herds.flat_map(herd => herd.elk.map(elk => Int(elk.forager.at.column)))
}

test "left alone, every elk climbs to the top by August and is home for the winter" {
  var valley = Valley()
  valley.pass_ticks(calendar.autumn_begins)
  summer = valley.columns()
  expect summer.size >= 21 and summer.all(column => column >= 84)

  valley.pass_ticks(calendar.ticks_per_year - calendar.autumn_begins)
  expect (valley.year, valley.tick) == (2, 0)
  expect valley.columns().size == summer.size and valley.columns().all(column => column <= 16)
}

test "the more of the route an elder knows, the fatter it is after the spring" {
  var valley = Valley()
  valley.pass_ticks(calendar.spring_ends)
  fat = valley.herds.map(herd => herd.elk[0].forager.body.fat)
  expect fat[0] > fat[1] > fat[2]
}
