import ./fixtures { lawn, over, spot }

test "a dab of snow is deepest in the middle, and doesn't reach far" {
  var field = lawn(500)
  dab(edit field, :snow, over(spot(10, 5)))
  expect [8, 9, 10, 11, 12].map(column => field.at(spot(column, 5)).snow) == [0, 65, 100, 65, 0]
  expect field.patches.count(found => found.snow > 0) == 15
}

test "sunshine melts snow before it ages the grass, even in a corner" {
  var field = lawn(500)
  corner = spot(95, 11)
  dab(edit field, :snow, over(corner))
  dab(edit field, :sunshine, over(corner))
  expect (field.at(corner).snow, field.at(corner).age) == (0, 500)
  dab(edit field, :sunshine, over(corner))
  expect field.at(corner).age == 511
}
