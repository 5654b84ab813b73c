import ./rules/fixtures {
  bury_madder, opening_day, opening_valleys, over, paint_wall_until, pass_until, shine_uphill, spot,
  spots_in,
}
import ./rules/grid
import ./rules/patch
import ./rules/valleys { Valleys }

test "the story of a year that's left alone" {
  var valley = Valley(), narrator = Narrator(), story = List<Text>()
  for _ in 0..=calendar.ticks_per_year {
    story.append(narrator.news(valley))
    valley.pass_tick()
  }

  expect story == [
    "Drag on the slope to paint the thaw. Turn the crank to see what lies ahead.",
    "Saffron has fallen behind. Sunshine would toughen its grass, and hurry it on.",
    "Indigo's elder remembers Beaver Meadow, and leaps ahead.",
    "Madder has fed well enough to calve.",
    "Indigo has fed well enough to calve.",
    "Indigo's elder remembers Summer Basin, and leaps ahead.",
    "The aspens turn, and the herds start for home.",
    "Year 2 brings a patchy spring.",
  ]
}

test "the third unpainted year has just five lines, each on its day" {
  set_time_limit(4m)
  var valleys = opening_valleys(), narrator = Narrator(), story = List<Text>()
  pass_until(edit valleys, 3, 0)
  while valleys.painted.year == 3 {
    date = calendar.date(valleys.painted.tick)
    for line in narrator.news(valleys.painted) { story.push("{date}: {line}") }
    valleys.pass_tick()
  }

  expect story == [
    "March 1: Year 3 brings a sudden spring.",
    "May 21: Saffron has fallen behind. Sunshine would toughen its grass, and hurry it on.",
    "June 30: Indigo has fallen behind. Sunshine would toughen its grass, and hurry it on.",
    "September 1: The aspens turn, and the herds start for home.",
    "January 22: Some of Saffron are close to starving.",
  ]
}

test "a herd that's kept snowed in starves, and the valley goes on without it" {
  set_time_limit(4m)
  var valley = Valley(), narrator = Narrator(), story = List<Text>()
  while valley.herd(:saffron).elk.size > 0 and valley.year < 4 {
    for elk in copy valley.herd(:saffron).elk { valley.dab(:snow, over(elk.forager.at)) }
    valley.pass_tick()
    story.append(narrator.news(valley))
  }

  expect story.has("Saffron's elder is snowed in. Sunshine would open a way.")
  expect story.last() == "Saffron has starved. Strangers will take its place in March."

  while valley.tick != 0 { valley.pass_tick() }
  expect valley.herd(:saffron).elk.size == 3
}

test "a herd that's being dug out of a drift isn't told to toughen its tender grass" {
  var valley = opening_day()
  for _ in 0..3 {
    bury_madder(edit valley)
    for _ in 0..130 { valley.pass_tick() }
  }

  herd = copy valley.herd(:madder)
  elder = herd.elk[0].forager
  beside = grid.nearest_spot(elder.at.column + 2, elder.at.row)
  while elder.is_snowbound(valley.meadow) { valley.dab(:sunshine, over(beside)) }

  underfoot = valley.meadow.at(elder.at)
  expect underfoot.is_drift() and patch.quality(underfoot.age) == 100
  expect herd.band.has_been_late_for(lagging_picks)
  expect about_herd(herd, valley) is none
}

test "a leap that a drift cuts short is still told of the place that's remembered" {
  var valley = opening_day(), narrator = Narrator(), story = List<Text>()
  while valley.tick < 1500 {
    for center in spots_in(38, 38) { valley.dab(:snow, over(center)) }
    valley.pass_tick()
    story.append(narrator.news(valley))
  }

  expect story.filter(line => line.starts_with("Indigo's elder remembers")) == [
    "Indigo's elder remembers Beaver Meadow, and leaps ahead.",
    "Indigo's elder remembers Long Lake, and leaps ahead.",
  ]
}

// A drift that the viewer keeps right across the valley for a while.
data Wall { column: grid.Column, from: calendar.Tick, ticks: u8 }

test "whatever bars its way, an elder is only said to remember places on its route" (
  walls: [Wall; 6],
) {
  set_time_limit(10m)
  var valley = Valley(), narrator = Narrator()
  while valley.tick < calendar.spring_ends {
    for wall in walls {
      if not (0 <= valley.tick - wall.from < Int(wall.ticks) * 8) or valley.tick % 8 > 0 {
        continue
      }

      for center in spots_in(wall.column, wall.column) { valley.dab(:snow, over(center)) }
    }

    valley.pass_tick()
    for line in narrator.news(valley) {
      (name, some(rest)) = line.cut_text("'s elder remembers ") else continue
      herd = valley.herds.first_where(herd => herd.dye.title == name) else panic("no {name}")
      route = herd.elder()?.memory.route else []
      expect route.any(stopover => rest.starts_with("{terrain.place_name(stopover.at.column)},"))
    }
  }
}

test "an elder that's buried on the move isn't called snowed in until it stands" {
  var valley = opening_day()
  while not valley.herd(:madder).elk[0].forager.is_moving() { valley.pass_tick() }
  bury_madder(edit valley)
  while valley.herd(:madder).elk[0].forager.is_moving() {
    expect about_herd(valley.herd(:madder), valley) is none
    valley.pass_tick()
  }

  expect about_herd(valley.herd(:madder), valley)
    == "Madder's elder is snowed in. Sunshine would open a way."
}

// What's said of the painting from now until March 1 has passed, and at which ticks.
fn verdicts(take valleys: Valleys) -> List<(Int, Text)> {
  var narrator = Narrator(), said = List<(Int, Text)>()
  while valleys.painted.year == 1 or valleys.painted.tick < 10 {
    for line in narrator.news(valleys.painted, alone: valleys.alone) {
      if line.starts_with("Your painting") { said.push((valleys.painted.tick, line)) }
    }

    valleys.pass_tick()
  }

  said
}

test "as August begins, the narrator says once what the painting did" {
  set_time_limit(4m)
  var walled = opening_valleys(), sunned = opening_valleys(), dabbed = opening_valleys()
  paint_wall_until(edit walled, 2300)
  expect verdicts(walled) == [(2400, "Your painting took Madder from 92% to 45%.")]

  shine_uphill(edit sunned)
  expect verdicts(sunned) == [(2400, "Your painting took Saffron from 51% to 61%.")]

  dabbed.dab(:sunshine, over(spot(23, 9)))
  expect verdicts(dabbed) == [(2400, "Your painting made little difference this spring.")]
}

test "the narrator says nothing of a painting that wasn't begun before August" {
  set_time_limit(4m)
  expect verdicts(opening_valleys()) == []
  for (tick, lines) in [(2399, 1), (2400, 0), (2406, 0)] {
    var valleys = opening_valleys()
    pass_until(edit valleys, 1, tick)
    valleys.dab(:snow, over(spot(90, 6)))
    expect verdicts(valleys).size == lines
  }
}

test "a painting that's wiped off at once makes little difference, and a wipe alone isn't told of" {
  set_time_limit(4m)
  var valleys = opening_valleys()
  valleys.wipe(over(spot(8, 7)))
  expect verdicts(valleys) == []

  for _ in 0..10 { valleys.dab(:snow, over(spot(8, 7))) }
  valleys.wipe(over(spot(8, 7)))
  expect verdicts(valleys) == [(2400, "Your painting made little difference this spring.")]
}

test "after two springs behind the wall, the narrator has four things to say as year 3 begins" {
  set_time_limit(4m)
  var valleys = opening_valleys(), narrator = Narrator()
  for year in [2, 3] {
    paint_wall_until(edit valleys, 2400)
    _ = narrator.news(valleys.painted, alone: valleys.alone)
    pass_until(edit valleys, year, 0)
  }

  expect narrator.news(valleys.painted) == [
    "Year 3 brings a sudden spring.",
    "Some of Madder are close to starving.",
    "Some of Indigo are close to starving.",
    "Some of Saffron are close to starving.",
  ]
}

test about_painting {
  [54, 45, 55], [50, 50, 50] => "Your painting took Indigo from 50% to 45%."
  [55, 45, 55], [50, 50, 50] => "Your painting took Madder from 50% to 55%."
  [55, 45, 44], [50, 50, 50] => "Your painting took Saffron from 50% to 44%."
  [54, 46, 54], [50, 50, 50] => "Your painting made little difference this spring."
}
