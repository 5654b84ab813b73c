import ./fixtures { spot }

fn stop(column: grid.Column, tick: Tick, quality: Percent = 100) -> Stopover {
  Stopover { at: spot(column, 5), tick, quality }
}

test "an elk learns its two best new stopovers each winter, and not before" {
  var known = Memory([])
  for find in [stop(3, 90, 80), stop(12, 300, 75), stop(13, 330, 95), stop(30, 700, 100)] {
    known.notice(find)
  }

  expect known.route.is_empty()
  known.pass_winter()
  expect known.route == [stop(13, 330, 95), stop(30, 700, 100)]
}

test "poor grass isn't worth remembering" {
  var known = Memory([])
  known.notice(stop(3, 90, 69))
  known.pass_winter()
  expect known.route.is_empty()
}

test "an early spring moves a remembered date, and leaves the stopovers that weren't found" {
  var known = Memory([stop(20, 600), stop(50, 1300)])
  known.notice(stop(21, 400))
  known.pass_winter()
  expect known.route == [stop(21, 400), stop(50, 1300)]
}

test "the route says which stopover is due, and which is within reach" {
  known = Memory([stop(50, 1300), stop(20, 600)])
  expect known.stopover_due(599) is none
  expect known.stopover_due(1299) == stop(20, 600)
  expect known.stopover_due(1300) == stop(50, 1300)
  expect known.next_stopover(20) is none
  expect known.next_stopover(40) == stop(50, 1300)
}
