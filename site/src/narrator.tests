test "the story of a year that's left alone" {
  var valley = Valley(), narrator = Narrator(), story = List<Text>()
  for _ in 0..=calendar.ticks_per_year {
    story.append(narrator.news(valley))
    valley.pass_tick()
  }

  expect story == [
    "Drag on the slope to paint the thaw. Turn the crank to see what lies ahead.",
    "Saffron has fallen behind. Sunshine would toughen its grass, and hurry it on.",
    "Indigo's elder remembers Beaver Meadow, and leaps ahead.",
    "Indigo has fallen behind. Sunshine would toughen its grass, and hurry it on.",
    "Indigo's elder remembers Long Lake, and leaps ahead.",
    "Madder has fed well enough to calve.",
    "Indigo has fed well enough to calve.",
    "Indigo's elder remembers Summer Basin, and leaps ahead.",
    "The aspens turn, and the herds start for home.",
    "Year 2 brings a patchy spring.",
  ]
}

test "a herd that's kept snowed in starves, and the valley goes on without it" {
  set_time_limit(4m)
  var valley = Valley(), narrator = Narrator(), story = List<Text>()
  while valley.herd(:saffron).elk.size > 0 and valley.year < 4 {
    for elk in copy valley.herd(:saffron).elk { valley.dab(:snow, elk.forager.at) }
    valley.pass_tick()
    story.append(narrator.news(valley))
  }

  expect story.has("Saffron's elder is snowed in. Sunshine would open a way.")
  expect story.last() == "Saffron has starved. Strangers will take its place in March."

  while valley.tick != 0 { valley.pass_tick() }
  expect valley.herd(:saffron).elk.size == 3
}
