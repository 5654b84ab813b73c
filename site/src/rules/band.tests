import ./fixtures { grass }

test "a pick goes by where most of the herd stands, and by the mean quality there" {
  expect judge([grass(0), grass(500), grass(500)]) == Pick { timing: :in_step, freshness: 71 }
  expect judge([grass(500), grass(0), grass(0)]) == Pick { timing: :early, freshness: 43 }
  expect judge([grass(2600)]) == Pick { timing: :late, freshness: 40 }
  expect judge([]) == Pick { timing: :resting, freshness: 0 }
}

test "an elk earns nothing once the snow is too deep to wade" {
  expect judge([grass(500, snow: 600)]) == Pick { timing: :in_step, freshness: 100 }
  expect judge([grass(500, snow: 601)]) == Pick { timing: :late, freshness: 0 }
  expect judge([grass(300, snow: 601)]) == Pick { timing: :late, freshness: 0 }
  expect judge([grass(299, snow: 601)]) == Pick { timing: :early, freshness: 0 }
}

test "an elk in a drift still counts toward its herd's mean" {
  expect judge([grass(500), grass(500), grass(500, snow: 601)])
    == Pick { timing: :in_step, freshness: 66 }
}

test "only the spring counts toward a year's score" {
  var band = Band()
  for tick in 0..calendar.ticks_per_year {
    band.pass_tick(tick, [grass(if tick < 1200 { 500 } else if tick < 2400 { 2600 } else { 8000 })])
  }

  expect (band.picks.size, band.score()) == (165, 70)
  band.pass_winter()
  expect band.score() == 0
}

test "a long band keeps its latest picks" {
  var band = Band()
  for k in 0..1200 { band.weave(Pick { timing: :late, freshness: k / 12 }) }
  expect (band.picks.size, band.woven, band.picks[999].freshness) == (1000, 1200, 99)
}
