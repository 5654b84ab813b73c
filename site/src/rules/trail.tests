import ./fixtures { lawn, spot }

fn drift_across(open_rows: Int) -> Meadow {
  var field = lawn(500)
  for row in open_rows..grid.rows { field.add_snow(spot(12, row), 1000) }
  field
}

test "a trail goes through the one gap in a drift" {
  field = drift_across(1)
  var walked: List<Spot> = [spot(10, 5)]
  while find(field, walked[walked.size - 1], spot(14, 5)) is some(trail) {
    walked.push(trail.first_step)
  }

  expect walked.size == 11
  expect (walked[5], walked[10]) == (spot(12, 0), spot(14, 5))
}

test "a trail ends at the edge of a drift that closes the valley" {
  field = drift_across(0)
  expect find(field, spot(5, 5), spot(20, 5)) == Trail { first_step: spot(6, 5), end: spot(11, 5) }
  expect find(field, spot(11, 5), spot(20, 5)) is none
}
