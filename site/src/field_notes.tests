import ./rules/fixtures { opening_day }

test "the sums on the opening day's cards are right as printed" {
  valley = opening_day()
  cards = Map.of(
    valley.herds.flat_map(herd => herd.elk.map(elk => FieldNotes.of(elk, herd, valley.meadow))),
    notes => (notes.title, notes.fat),
  )
  expect cards["Madder cow, aged 1"] == "24.0 + 7.7 eaten − 5.9 spent = 25.8 kg of fat"
  expect cards["Indigo cow, aged 8"] == "24.0 + 4.2 eaten − 5.8 spent = 22.4 kg of fat"
  expect cards["Madder elder, aged 11"] == "24.0 + 9.6 eaten − 6.2 spent = 27.4 kg of fat"
}
