test "the story of a year that's left alone" {
  var valley = Valley(), narrator = Narrator(), story = List<Text>()
  for _ in 0..=calendar.ticks_per_year {
    story.append(narrator.news(valley))
    valley.pass_tick()
  }

  expect story == [
    "Drag on the slope to paint the thaw. Turn the crank to see what lies ahead.",
    "Saffron has fallen behind. Sunshine would toughen its grass, and hurry it on.",
    "Indigo's elder remembers Beaver Meadow, and leaps ahead.",
    "Indigo has fallen behind. Sunshine would toughen its grass, and hurry it on.",
    "Indigo's elder remembers Long Lake, and leaps ahead.",
    "Madder has fed well enough to calve.",
    "Indigo has fed well enough to calve.",
    "Indigo's elder remembers Summer Basin, and leaps ahead.",
    "The aspens turn, and the herds start for home.",
    "Year 2 brings a patchy spring.",
  ]
}
