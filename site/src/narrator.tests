import ./rules/fixtures {
  bury_madder, dab_all_over, dab_often, opening_day, over, paint_wall_until, pass_until,
  shine_uphill, spot,
}
import ./rules/grid
import ./rules/patch

test "the story of a year that's left alone" {
  var valleys = Valleys(), narrator = Narrator(), story = List<Text>()
  for _ in 0..=calendar.ticks_per_year {
    story.append(narrator.news(valleys))
    valleys.pass_tick()
  }

  expect story == [
    "Drag on the slope to paint the thaw. Turn the crank to see what lies ahead.",
    "Saffron has fallen behind. Sunshine would toughen its grass, and hurry it on.",
    "Indigo's elder remembers Beaver Meadow, and leaps ahead.",
    "Madder has fed well enough to calve.",
    "Indigo has fed well enough to calve.",
    "Indigo's elder remembers Summer Basin, and leaps ahead.",
    "The aspens turn, and the herds start for home.",
    "Year 2 brings a patchy spring.",
  ]
}

test "the third unpainted year has just five lines, each on its day" {
  set_time_limit(4m)
  var valleys = opening_day(), narrator = Narrator(), story = List<Text>()
  pass_until(edit valleys, 3, 0)
  while valleys.painted.year == 3 {
    date = calendar.date(valleys.painted.tick)
    for line in narrator.news(valleys) { story.push("{date}: {line}") }
    valleys.pass_tick()
  }

  expect story == [
    "March 1: Year 3 brings a sudden spring.",
    "May 21: Saffron has fallen behind. Sunshine would toughen its grass, and hurry it on.",
    "June 30: Indigo has fallen behind. Sunshine would toughen its grass, and hurry it on.",
    "September 1: The aspens turn, and the herds start for home.",
    "January 22: Some of Saffron are close to starving.",
  ]
}

test "a herd that's kept snowed in starves, and the valley goes on without it" {
  set_time_limit(4m)
  var valleys = Valleys(), narrator = Narrator(), story = List<Text>()
  while valleys.painted.herd(:saffron).elk.size > 0 and valleys.painted.year < 4 {
    for elk in copy valleys.painted.herd(:saffron).elk { valleys.dab(:snow, over(elk.forager.at)) }
    valleys.pass_tick()
    story.append(narrator.news(valleys))
  }

  expect story.has("Saffron's elder is snowed in. Sunshine would open a way.")
  expect story.last() == "Saffron has starved. Strangers will take its place in March."

  next_year = valleys.painted.year + 1
  pass_until(edit valleys, next_year, 0)
  expect valleys.painted.herd(:saffron).elk.size == 3
}

test "a herd that's being dug out of a drift isn't told to toughen its tender grass" {
  var valleys = opening_day()
  for tick in [690, 820, 950] {
    bury_madder(edit valleys)
    pass_until(edit valleys, 1, tick)
  }

  herd = copy valleys.painted.herd(:madder)
  elder = herd.elk[0].forager
  beside = grid.nearest_spot(elder.at.column + 2, elder.at.row)
  while elder.is_snowed_in(valleys.painted.meadow) { valleys.dab(:sunshine, over(beside)) }

  underfoot = valleys.painted.meadow.at(elder.at)
  expect underfoot.is_drift() and patch.quality(underfoot.age) == 100
  expect herd.band.has_been_late_for(lagging_picks)
  expect about_herd(herd, valleys.painted) is none
}

test "a leap that a drift cuts short is still told of the place that's remembered" {
  var valleys = opening_day(), narrator = Narrator(), story = List<Text>()
  while valleys.painted.tick < 1500 {
    dab_all_over(edit valleys, :snow, 38, 38)
    valleys.pass_tick()
    story.append(narrator.news(valleys))
  }

  expect story.filter(line => line.starts_with("Indigo's elder remembers")) == [
    "Indigo's elder remembers Beaver Meadow, and leaps ahead.",
    "Indigo's elder remembers Long Lake, and leaps ahead.",
  ]
}

// A drift that the viewer keeps right across the valley for a while.
data Wall { column: grid.Column, from: calendar.Tick, ticks: u8 }

test "whatever bars its way, an elder is only said to remember places on its route" (
  walls: [Wall; 6],
) {
  set_time_limit(10m)
  var valleys = Valleys(), narrator = Narrator()
  while valleys.painted.tick < calendar.spring_ends {
    for wall in walls {
      if not (0 <= valleys.painted.tick - wall.from < Int(wall.ticks) * 8)
          or valleys.painted.tick % 8 > 0 {
        continue
      }

      dab_all_over(edit valleys, :snow, wall.column, wall.column)
    }

    valleys.pass_tick()
    for line in narrator.news(valleys) {
      (name, some(rest)) = line.cut_text("'s elder remembers ") else continue
      herd =
        valleys.painted.herds.first_where(herd => herd.dye.title == name) else panic("no {name}")
      route = herd.elder()?.memory.route else []
      expect route.any(stopover => rest.starts_with("{terrain.place_name(stopover.at.column)},"))
    }
  }
}

test "an elder that's buried on the move isn't called snowed in until it stands" {
  var valleys = opening_day()
  while not valleys.painted.herd(:madder).elk[0].forager.is_moving() { valleys.pass_tick() }
  bury_madder(edit valleys)
  while valleys.painted.herd(:madder).elk[0].forager.is_moving() {
    expect about_herd(valleys.painted.herd(:madder), valleys.painted) is none
    valleys.pass_tick()
  }

  expect about_herd(valleys.painted.herd(:madder), valleys.painted)
    == "Madder's elder is snowed in. Sunshine would open a way."
}

// What's said of the painting from now until March 1 has passed, and at which ticks.
fn verdicts(take valleys: Valleys) -> List<(Int, Text)> {
  var narrator = Narrator(), said = List<(Int, Text)>()
  while valleys.painted.year == 1 or valleys.painted.tick < 10 {
    for line in narrator.news(valleys) {
      if line.starts_with("Your painting") { said.push((valleys.painted.tick, line)) }
    }

    valleys.pass_tick()
  }

  said
}

test "as August begins, the narrator says once what the painting did" {
  set_time_limit(4m)
  var walled = opening_day(), sunned = opening_day(), dabbed = opening_day()
  paint_wall_until(edit walled, 2300)
  expect verdicts(walled) == [(2400, "Your painting took Madder from 92% to 45%.")]

  shine_uphill(edit sunned)
  expect verdicts(sunned) == [(2400, "Your painting took Saffron from 51% to 61%.")]

  dabbed.dab(:sunshine, over(spot(23, 9)))
  expect verdicts(dabbed) == [(2400, "Your painting made little difference this spring.")]
}

test "the narrator says nothing of a painting that wasn't begun before August" {
  set_time_limit(4m)
  expect verdicts(opening_day()) == []
  for (tick, lines) in [(2399, 1), (2400, 0), (2406, 0)] {
    var valleys = opening_day()
    pass_until(edit valleys, 1, tick)
    valleys.dab(:snow, over(spot(90, 6)))
    expect verdicts(valleys).size == lines
  }
}

test "a painting that's wiped off at once makes little difference, and a wipe alone isn't told of" {
  set_time_limit(4m)
  var valleys = opening_day()
  valleys.wipe(over(spot(8, 7)))
  expect verdicts(valleys) == []

  dab_often(edit valleys, 10, :snow, spot(8, 7))
  valleys.wipe(over(spot(8, 7)))
  expect verdicts(valleys) == [(2400, "Your painting made little difference this spring.")]
}

test "after two springs behind the wall, the narrator has four things to say as year 3 begins" {
  set_time_limit(4m)
  var valleys = opening_day(), narrator = Narrator()
  for year in [2, 3] {
    paint_wall_until(edit valleys, 2400)
    _ = narrator.news(valleys)
    pass_until(edit valleys, year, 0)
  }

  expect narrator.news(valleys) == [
    "Year 3 brings a sudden spring.",
    "Some of Madder are close to starving.",
    "Some of Indigo are close to starving.",
    "Some of Saffron are close to starving.",
  ]
}

test about_painting {
  [54, 45, 55], [50, 50, 50] => "Your painting took Indigo from 50% to 45%."
  [55, 45, 55], [50, 50, 50] => "Your painting took Madder from 50% to 55%."
  [55, 45, 44], [50, 50, 50] => "Your painting took Saffron from 50% to 44%."
  [54, 46, 54], [50, 50, 50] => "Your painting made little difference this spring."
}
