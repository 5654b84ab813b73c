import ./narrator { Narrator }
import ./rules/body
import ./rules/fixtures {
  bury_madder, dab_often, drifts_around, herd_of_four, herd_with_fat, opening_day, over,
  paint_wall_until, pass_until, shine_uphill, snow_in, spots_in,
}
import ./rules/patch
import ./rules/valley { Valley, with_herd }
import ./rules/valleys { valleys_from }

fn madder_in(valleys: Valleys) -> HerdReport { HerdReport.of(valleys, :madder, false) }

test "a buried herd's label says so, until sunshine melts the drift" {
  var valleys = opening_day()
  bury_madder(edit valleys)
  pass_until(edit valleys, 1, 660)
  expect madder_in(valleys).doing == "Snowed in" and madder_in(valleys).score == 62

  // A dab at a time all over, so that no grass is bared early and aged.
  while spots_in(16, 22).any(spot => valleys.painted.meadow.at(spot).is_drift()) {
    for spot in spots_in(16, 22) {
      if valleys.painted.meadow.at(spot).is_drift() { valleys.dab(:sunshine, over(spot)) }
    }
  }

  for elk in valleys.painted.herd(:madder).elk {
    expect patch.tender_age <= valleys.painted.meadow.at(elk.forager.at).age <= patch.flowering_age
  }

  expect madder_in(valleys).doing == "Lingering"
  woven = valleys.painted.herd(:madder).band.woven
  while valleys.painted.herd(:madder).band.woven == woven { valleys.pass_tick() }
  expect valleys.painted.herd(:madder).band.picks.last()?.timing == :in_step
}

test "a herd that's buried on the move keeps its mood until its elder stands" {
  var valleys = opening_day()
  while not valleys.painted.herd(:madder).elk[0].forager.is_moving() { valleys.pass_tick() }
  bury_madder(edit valleys)
  while valleys.painted.herd(:madder).elk[0].forager.is_moving() {
    expect madder_in(valleys).doing == "Lingering"
    valleys.pass_tick()
  }

  expect madder_in(valleys).doing == "Snowed in"
}

// Passes the days with Madder's elder, and no other elk, kept snowed in.
fn strand_elder_until(edit valleys: Valleys, year: Int, tick: calendar.Tick) {
  drift = valleys.painted.herd(:madder).elk[0].forager.at
  while (valleys.painted.year, valleys.painted.tick) < (year, tick) {
    snow_in(edit valleys, drift, 700)
    valleys.pass_tick()
    expect valleys.painted.herd(:madder).elk[0].forager.at == drift
    expect madder_in(valleys).doing != "Snowed in"
  }
}

test "a herd goes home without an elder that's snowed in, and climbs again in the spring" {
  set_time_limit(4m)
  var valleys = Valleys(), narrator = Narrator()
  pass_until(edit valleys, 1, 2700)
  expect calendar.date(valleys.painted.tick) == "September 18"

  strand_elder_until(edit valleys, 1, calendar.Month.december.first_tick)
  in_december = valleys.painted.herd(:madder).elk.map(elk => elk.forager.at.column)
  expect in_december.size == 9 and in_december[0] == 72
  expect in_december[1..].all(column => column <= 16)
  expect narrator.news(valleys).has("Madder's elder is snowed in. Sunshine would open a way.")

  strand_elder_until(edit valleys, 2, 600)
  expect calendar.date(valleys.painted.tick) == "April 14"
  in_april = valleys.painted.herd(:madder).elk.map(elk => elk.forager.at.column)
  expect in_april.size == 9 and in_april[1..].all(column => 12 <= column <= 30)
}

test "a label gives the leader's mood, and only says snowed in when the whole herd is" {
  var herd = herd_of_four()

  // The two youngest leap for the stopover, and are caught on the way.
  var field = drifts_around(herd, [0, 1])
  while not herd.elk[3].forager.is_moving() { herd.pass_tick(edit field, [], 600) }
  field = drifts_around(herd, [0, 1, 2, 3])
  while herd.elk.any(elk => elk.forager.is_moving()) { herd.pass_tick(edit field, [], 600) }

  expect doing(herd, field) == "Snowed in"
  expect doing(herd, drifts_around(herd, [0, 1, 2])) == "Leaping ahead"
  expect doing(herd, drifts_around(herd, [1, 2])) == "Lingering"
}

test "a label gives the mean fat to the nearest kilogram, and a half goes up" {
  for (grams, shown) in [(26_500, 27), (26_490, 26), (26_900, 27)] {
    mean = grams * body.energy_per_kilogram / 1000
    herd = herd_with_fat([mean - 900_000, mean + 300_000, mean + 300_000, mean + 300_000])
    expect madder_in(valleys_from(with_herd(Valley(), herd))).mean_fat == shown
  }
}

test "in year 5, the labels give the almanac's scores for year 4 as last year's" {
  set_time_limit(4m)
  var valleys = opening_day()
  expect madder_in(valleys).last_score is none

  pass_until(edit valleys, 5, each(0, 3599))
  entry = valleys.almanac.entries[0]
  labels = Dye.all.map(dye => HerdReport.of(valleys, dye, false))
  expect labels.filter_map(label => label.last_score) == [84, 79, 65]
  expect entry.year == 4 and entry.herds.map(herd => herd.score) == [84, 79, 65]
}

fn comparisons(valleys: Valleys) -> List<Text> {
  Dye.all.filter_map(dye => comparison(valleys, dye))
}

test "behind the wall, Madder's label gives its loss until the year is over" {
  var valleys = opening_day()
  expect comparisons(valleys) == []

  paint_wall_until(edit valleys, 1500)
  expect madder_in(valleys).score == 64
  expect comparison(valleys, :madder) == "left alone 88% (−24)"

  paint_wall_until(edit valleys, 2400)
  expect comparison(valleys, :madder) == "left alone 92% (−47)"

  pass_until(edit valleys, 2, 0)
  expect comparisons(valleys) == []
}

test "after a spring of careful sunshine, the labels give each herd's gain" {
  var valleys = opening_day()
  shine_uphill(edit valleys)
  expect comparisons(valleys)
    == ["left alone 92% (same)", "left alone 73% (+6)", "left alone 51% (+10)"]
}

test "a first dab on August 2 leaves every score the same" {
  var valleys = opening_day()
  pass_until(edit valleys, 1, 2406)
  expect calendar.date(valleys.painted.tick) == "August 2"
  valleys.dab(:snow, over(valleys.painted.herd(:madder).elk[0].forager.at))
  pass_until(edit valleys, 1, 2600)
  expect comparisons(valleys)
    == ["left alone 92% (same)", "left alone 73% (same)", "left alone 51% (same)"]
}

test "after a painting is wiped off at once, the labels read the same all year" {
  set_time_limit(4m)
  var valleys = opening_day()
  dab_often(edit valleys, 10, :snow, fixtures.spot(8, 7))
  valleys.wipe(over(fixtures.spot(8, 7)))
  while valleys.painted.year == 1 {
    expect comparisons(valleys).count(label => label.ends_with("(same)")) == 3
    valleys.pass_tick()
  }
}
