import ../rules/fixtures { opening_day, pass_until }

fn named_picks(margin: Margin, width: F32) -> List<(Int, Text, Int)> {
  months_within(margin, width).map(start => {
    (start.year, Text(start.month.title), (start.across * width).round().to_int_clamped())
  })
}

test "March to July are named at their first picks, and move along with them" {
  var valleys = opening_day()
  expect named_picks(valleys.margin, 200) == [(1, "March", 0), (1, "April", 24)]

  // There are 166 picks by now, and a strip that's 116 wide has room for the last 106.
  pass_until(edit valleys, 2, 1)
  expect named_picks(valleys.margin, 200) == [
    (1, "March", 0), (1, "April", 24), (1, "May", 60), (1, "June", 96), (1, "July", 132),
    (2, "March", 165),
  ]

  expect named_picks(valleys.margin, 116)
    == [(1, "May", 0), (1, "June", 36), (1, "July", 72), (2, "March", 105)]
}
