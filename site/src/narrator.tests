import ./rules/fixtures { bury_madder, opening_day, spots_in }
import ./rules/grid
import ./rules/patch

test "the story of a year that's left alone" {
  var valley = Valley(), narrator = Narrator(), story = List<Text>()
  for _ in 0..=calendar.ticks_per_year {
    story.append(narrator.news(valley))
    valley.pass_tick()
  }

  expect story == [
    "Drag on the slope to paint the thaw. Turn the crank to see what lies ahead.",
    "Saffron has fallen behind. Sunshine would toughen its grass, and hurry it on.",
    "Indigo's elder remembers Beaver Meadow, and leaps ahead.",
    "Madder has fed well enough to calve.",
    "Indigo has fed well enough to calve.",
    "Indigo's elder remembers Summer Basin, and leaps ahead.",
    "The aspens turn, and the herds start for home.",
    "Year 2 brings a patchy spring.",
  ]
}

test "a herd that's kept snowed in starves, and the valley goes on without it" {
  set_time_limit(4m)
  var valley = Valley(), narrator = Narrator(), story = List<Text>()
  while valley.herd(:saffron).elk.size > 0 and valley.year < 4 {
    for elk in copy valley.herd(:saffron).elk { valley.dab(:snow, elk.forager.at) }
    valley.pass_tick()
    story.append(narrator.news(valley))
  }

  expect story.has("Saffron's elder is snowed in. Sunshine would open a way.")
  expect story.last() == "Saffron has starved. Strangers will take its place in March."

  while valley.tick != 0 { valley.pass_tick() }
  expect valley.herd(:saffron).elk.size == 3
}

test "a herd that's being dug out of a drift isn't told to toughen its tender grass" {
  var valley = opening_day()
  for _ in 0..3 {
    bury_madder(edit valley)
    for _ in 0..130 { valley.pass_tick() }
  }

  herd = copy valley.herd(:madder)
  elder = herd.elk[0].forager
  beside = grid.nearest_spot(elder.at.column + 2, elder.at.row)
  while elder.is_snowbound(valley.meadow) { valley.dab(:sunshine, beside) }

  underfoot = valley.meadow.at(elder.at)
  expect underfoot.is_drift() and patch.quality(underfoot.age) == 100
  expect herd.band.has_been_late_for(lagging_picks)
  expect about_herd(herd, valley) is none
}

test "a leap that a drift cuts short is still told of the place that's remembered" {
  var valley = opening_day(), narrator = Narrator(), story = List<Text>()
  while valley.tick < 1500 {
    for center in spots_in(38, 38) { valley.dab(:snow, center) }
    valley.pass_tick()
    story.append(narrator.news(valley))
  }

  expect story.filter(line => line.starts_with("Indigo's elder remembers")) == [
    "Indigo's elder remembers Beaver Meadow, and leaps ahead.",
    "Indigo's elder remembers Long Lake, and leaps ahead.",
  ]
}

// A drift that the viewer keeps right across the valley for a while.
data Wall { column: grid.Column, from: calendar.Tick, ticks: u8 }

test "whatever bars its way, an elder is only said to remember places on its route" (
  walls: [Wall; 6],
) {
  set_time_limit(10m)
  var valley = Valley(), narrator = Narrator()
  while valley.tick < calendar.spring_ends {
    for wall in walls {
      if not (0 <= valley.tick - wall.from < Int(wall.ticks) * 8) or valley.tick % 8 > 0 {
        continue
      }

      for center in spots_in(wall.column, wall.column) { valley.dab(:snow, center) }
    }

    valley.pass_tick()
    for line in narrator.news(valley) {
      (name, some(rest)) = line.cut_text("'s elder remembers ") else continue
      herd = valley.herds.first_where(herd => herd.dye.title == name) else panic("no {name}")
      route = herd.elder()?.memory.route else []
      expect route.any(stopover => rest.starts_with("{terrain.place_name(stopover.at.column)},"))
    }
  }
}

test "an elder that's buried on the move isn't called snowed in until it stands" {
  var valley = opening_day()
  while not valley.herd(:madder).elk[0].forager.is_moving() { valley.pass_tick() }
  bury_madder(edit valley)
  while valley.herd(:madder).elk[0].forager.is_moving() {
    expect about_herd(valley.herd(:madder), valley) is none
    valley.pass_tick()
  }

  expect about_herd(valley.herd(:madder), valley)
    == "Madder's elder is snowed in. Sunshine would open a way."
}
