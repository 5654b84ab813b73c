import ./fixtures {
  dab_often, opening_day, over, paint_wall_until, pass_until, scores, shine_uphill, spot,
}
import ./grid
import ./herd { Dye }
import ./margin { Mark, Stitches }
import ./meadow { Meadow }
import ./patch { with_snow_and_age }
import ./tally { HerdYear }
import ./valley { with_date, with_meadow }
import ./weather

// A valley that has been set up by hand, in a year that is yet to be painted.
pub fn valleys_from(take painted: Valley) -> Valleys { Valleys { painted } }

fn Valleys.both_scores(self) -> (List<Int>, List<Int>) {
  alone = @alone else panic("the year isn't painted")
  (scores(@painted), scores(alone.valley))
}

// Score, began, born, starved, old age, left and fat.
fn row(year: HerdYear) -> List<Int> {
  [year.score, year.began, year.born, year.starved, year.died_old, year.left, year.mean_fat else -1]
}

fn Entry.rows(self, dye: Dye) -> List<List<Int>> {
  [some(@herds), @alone].filter_map(all => row((try all)[Int(dye)]))
}

fn Valleys.ticks_where(self, is_wanted: fn(Mark) -> Bool) -> List<Int> {
  @margin.marks.filter(is_wanted).map(mark => Int(mark.tick))
}

// The snow in rows 5 to 9 of a column.
fn Valleys.snow_down(self, column: grid.Column) -> List<Int> {
  List.filled_by(5, k => Int(@painted.meadow.at(spot(column, 5 + k)).snow))
}

test "behind the wall, Madder is held up while its left-alone herd climbs on and calves" {
  var valleys = opening_day()
  paint_wall_until(edit valleys, 1500)
  expect valleys.painted.herd(:madder).elk.map(elk => Int(elk.forager.at.column))
    == List.filled(7, 28)

  alone = valleys.alone else panic("the year isn't painted")
  ghosts = alone.valley.herd(:madder).elk
  expect ghosts.size == 9 and ghosts.all(elk => 54 <= elk.forager.at.column <= 58)
}

test "each year's left-alone valley starts from the painted one" {
  set_time_limit(4m)
  var valleys = opening_day()
  paint_wall_until(edit valleys, 2400)
  expect valleys.both_scores() == ([45, 39, 36], [92, 73, 51])

  pass_until(edit valleys, 2, 0)
  expect valleys.alone is none
  paint_wall_until(edit valleys, 2400)
  expect valleys.both_scores() == ([50, 42, 45], [94, 72, 63])
}

test "the almanac gives one set of figures for each year that wasn't painted" {
  set_time_limit(4m)
  var valleys = opening_day()
  pass_until(edit valleys, 1, 3599)
  expect valleys.almanac.entries == []

  pass_until(edit valleys, 4, 100)
  entries = valleys.almanac.entries
  expect entries.map(entry => (entry.year, entry.alone)) == [(3, none), (2, none), (1, none)]
  expect entries[2].rows(:madder) == [[92, 7, 2, 0, 0, 9, 23]]
  expect entries[0].rows(:madder) == [[87, 11, 0, 0, 1, 10, 17]]
}

test "the almanac's fifth unpainted year has every herd whole" {
  set_time_limit(4m)
  var valleys = opening_day()
  pass_until(edit valleys, 6, 0)
  entry = valleys.almanac.entries[0]
  expect entry.year == 5 and entry.rows(:madder) == [[90, 11, 0, 0, 0, 11, 17]]
  expect entry.rows(:indigo) == [[86, 10, 0, 0, 0, 10, 13]]
  expect entry.rows(:saffron) == [[80, 6, 0, 0, 0, 6, 7]]
}

test "the almanac gives both valleys for two years of the wall, and counts the strangers after" {
  set_time_limit(4m)
  var valleys = opening_day()
  paint_wall_until(edit valleys, 2400)
  pass_until(edit valleys, 2, 0)
  first = copy valleys.almanac.entries[0]
  expect first.rows(:madder) == [[45, 7, 0, 0, 0, 7, 7], [92, 7, 2, 0, 0, 9, 23]]

  paint_wall_until(edit valleys, 2400)
  pass_until(edit valleys, 4, 0)
  entries = valleys.almanac.entries
  expect entries[2] == first
  expect entries[1].rows(:saffron) == [[45, 7, 0, 6, 0, 1, 0], [63, 7, 0, 0, 0, 7, 6]]
  expect entries[0].rows(:saffron) == [[56, 3, 1, 0, 0, 4, 9]]
  expect entries[0].rows(:indigo) == [[60, 7, 0, 2, 1, 4, 7]]
}

test "a year that's first painted on August 2 has both valleys in the almanac" {
  var valleys = opening_day()
  pass_until(edit valleys, 1, 2406)
  valleys.dab(:snow, over(spot(0, 0)))
  pass_until(edit valleys, 2, 0)
  expect valleys.almanac.entries[0].rows(:madder) == List.filled(2, [92, 7, 2, 0, 0, 9, 23])
}

test "careful sunshine lifts Saffron by ten points, and even one dab lifts Indigo by three" {
  var careful = opening_day(), once = opening_day()
  shine_uphill(edit careful)
  expect careful.both_scores() == ([92, 79, 61], [92, 73, 51])

  once.dab(:sunshine, over(spot(23, 9)))
  pass_until(edit once, 1, 2400)
  expect once.both_scores() == ([92, 76, 51], [92, 73, 51])
}

// It lands on a herd's first elk, where it can make a difference. Then some ticks pass, and it may
// be wiped, from a little way off.
data Stroke { dye: Dye, paint: Paint, dabs: Dabs, ticks: Ticks, wipe: (Nudge, Nudge)? }
type Nudge = Int where -2 <= it <= 2
type Dabs = Int where 0 <= it <= 12
type Ticks = Int where 0 <= it <= 30

// `ungrazed` is a meadow that has had the weather, and no elk or brush.
fn plainly_wiped(valley: Valley, ungrazed: Meadow, center: Center) -> Valley {
  with_meadow(valley, Meadow(at => {
    (was, unpainted) = (valley.meadow.at(at), ungrazed.at(at))
    if (at.column - center.column).abs() > 1 or (at.row - center.row).abs() > 2 { return was }
    age = if unpainted.age < was.age { was.age } else { unpainted.age }
    with_snow_and_age(was, unpainted.snow, age)
  }))
}

test "two plain valleys agree with these, whatever is painted and wiped around the new year" (
  strokes: [Stroke; 8],
) {
  set_time_limit(10m)
  expect_plain_valleys_agree(valleys_from(with_date(Valley(), 1, 3540)), strokes)
}

test "two plain valleys agree with these, whatever is painted and wiped as the grass comes up" (
  strokes: [Stroke; 8],
) {
  set_time_limit(10m)
  expect_plain_valleys_agree(opening_day(), strokes)
}

// The model runs both valleys all the time, as README.md describes them.
fn expect_plain_valleys_agree(take valleys: Valleys, strokes: [Stroke]) {
  var ungrazed = copy valleys.painted.meadow, is_painted = false
  var painted = copy valleys.painted, alone = copy valleys.painted
  for stroke in strokes {
    center = painted.herd(stroke.dye).elk[0].forager.at
    for _ in 0..stroke.dabs {
      valleys.dab(stroke.paint, over(center))
      painted.dab(stroke.paint, over(center))
      is_painted = true
    }

    for _ in 0..stroke.ticks {
      weather.pass_tick(edit ungrazed, painted.tick, weather.spring_of(painted.year))
      valleys.pass_tick()
      painted.pass_tick()
      alone.pass_tick()
      if painted.tick > 0 { continue }
      entry = valleys.almanac.entries[0]
      expect entry.herds == painted.herds.filter_map(herd => herd.last_year)
      expect entry.alone
        == if is_painted { alone.herds.filter_map(herd => herd.last_year) } else { none }
      (alone, ungrazed, is_painted) = (copy painted, weather.winter_meadow(), false)
    }

    if stroke.wipe is some((across, down))
        and Center.at(center.column + across, center.row + down) is some(wiped) {
      valleys.wipe(wiped)
      painted = plainly_wiped(painted, ungrazed, wiped)
    }

    expect valleys.painted == painted and (valleys.alone is not none) == is_painted
    expect (valleys.alone?.valley else valleys.painted) == alone
  }
}

test "the wall leaves ten white stitches, and a thread from its first pick to the year's end" {
  var valleys = opening_day(), alone = opening_day()
  expect valleys.ticks_where(mark => mark.stitches != Stitches {} or mark.threads != []) == []
  paint_wall_until(edit valleys, 2400)
  pass_until(edit valleys, 2, 100)
  pass_until(edit alone, 2, 100)

  expect valleys.ticks_where(mark => mark.stitches.snow)
    == [570, 750, 930, 1125, 1305, 1485, 1665, 1860, 2040, 2220]
  expect valleys.ticks_where(mark => mark.stitches.sunshine) == []
  for pick, mark in valleys.margin.marks {
    earned = alone.painted.herds.map(herd => herd.band.picks[pick].timing)
    expect mark.threads == if mark.year == 1 and mark.tick >= 570 { earned } else { [] }
  }
}

test "a pick has a stitch for each brush that landed since the one before, even last year" {
  var valleys = opening_day()
  for paint in Paint.all { valleys.dab(paint, over(spot(90, 6))) }
  pass_until(edit valleys, 1, 585)
  valleys.dab(:sunshine, over(spot(90, 6)))
  pass_until(edit valleys, 1, 3590)
  valleys.dab(:snow, over(spot(90, 6)))
  pass_until(edit valleys, 2, 100)
  expect valleys.ticks_where(mark => mark.stitches.sunshine) == [570, 585]
  expect valleys.ticks_where(mark => mark.stitches.snow) == [570, 0]
  expect valleys.ticks_where(mark => mark.year == 2 and mark.threads != []) == []
}

test "the margin keeps a mark for each pick, as the oldest are dropped" {
  set_time_limit(4m)
  var valleys = Valleys()
  while valleys.painted.year < 8 {
    valleys.pass_tick()
    expect valleys.painted.herds.all(herd => herd.band.picks.size == valleys.margin.marks.size)
  }

  // Seven years have 1,155 picks, so the first 155 are gone.
  first = valleys.margin.marks[0]
  expect (valleys.margin.marks.size, first.year, first.tick) == (1000, 1, 155 * 15)
}

test "a year that's only ever wiped isn't painted, and goes as one that's never touched" {
  set_time_limit(4m)
  var valleys = opening_day(), untouched = opening_day()
  while valleys.painted.year == 1 {
    valleys.wipe(over(grid.spot_of(valleys.painted.tick * 7 % grid.spot_count)))
    for herd in copy valleys.painted.herds { valleys.wipe(over(herd.elk[0].forager.at)) }
    expect valleys.alone is none
    valleys.pass_tick()
  }

  pass_until(edit untouched, 2, 0)
  expect valleys == untouched
  entry = valleys.almanac.entries[0]
  expect entry.herds.map(herd => herd.score) == [92, 73, 51] and entry.alone is none
}

test "ten dabs of snow are wiped off by one, and their stitch and their painted year stay" {
  set_time_limit(4m)
  var valleys = opening_day()
  dab_often(edit valleys, 10, :snow, spot(8, 7))
  valleys.wipe(over(spot(8, 7)))
  for column in 7..=9 { expect valleys.snow_down(column) == [0, 0, 0, 0, 0] }
  center = valleys.painted.meadow.at(spot(8, 7))
  expect (center.age, center.leaf) == (2824, 2725)

  while valleys.painted.year == 1 {
    expect valleys.alone?.valley == valleys.painted
    valleys.pass_tick()
  }

  expect valleys.ticks_where(mark => mark.stitches.snow) == [570]
  expect valleys.ticks_where(mark => mark.stitches.sunshine) == []
  entry = valleys.almanac.entries[0]
  expect entry.alone == entry.herds
}

test "a wipe reaches one column and two rows, and a second changes nothing more" {
  var beside = opening_day()
  dab_often(edit beside, 10, :snow, spot(8, 7))
  var above = copy beside
  beside.wipe(over(spot(9, 7)))
  expect beside.snow_down(7) == [90, 510, 650, 510, 90]
  for column in 8..=9 { expect beside.snow_down(column) == [0, 0, 0, 0, 0] }

  above.wipe(over(spot(8, 4)))
  expect above.snow_down(8) == [0, 0, 1000, 860, 440]
  once = above
  above.wipe(over(spot(8, 4)))
  expect above == once
}

test "a wipe puts back the drift that sunshine melted" {
  var valleys = opening_day()
  dab_often(edit valleys, 5, :sunshine, spot(40, 7))
  expect valleys.painted.meadow.at(spot(40, 7)).snow == 450
  valleys.wipe(over(spot(40, 7)))
  for column in 39..=41 { expect valleys.snow_down(column) == List.filled(5, 1000) }
  expect valleys.painted.meadow.at(spot(40, 7)).is_drift()
}

test "a wipe never makes grass younger, though it puts the snow back" {
  var valleys = opening_day()

  // Ten dabs bare the patch, and each after that ages its grass by 11.
  dab_often(edit valleys, 40, :sunshine, spot(40, 7))
  dab_often(edit valleys, 10, :sunshine, spot(8, 7))
  for center in [spot(40, 7), spot(8, 7)] { valleys.wipe(over(center)) }
  (high, low) = (valleys.painted.meadow.at(spot(40, 7)), valleys.painted.meadow.at(spot(8, 7)))
  expect (high.snow, high.age) == (1000, 330) and (low.snow, low.age) == (0, 2824 + 110)
}

test "wiping a wall off in May ages its grass, leaves its leaf, and wins back some of the scores" {
  set_time_limit(4m)
  var valleys = opening_day()
  paint_wall_until(edit valleys, 1100)
  var unwiped = copy valleys
  was = unwiped.painted.meadow.at(spot(30, 5))
  expect (was.snow, was.age, was.leaf) == (1624, 0, 3000)

  for row in [2, 7, 11] { valleys.wipe(over(spot(30, row))) }
  now = valleys.painted.meadow.at(spot(30, 5))
  expect (now.snow, now.age, now.leaf) == (0, 2560, 3000)
  expect valleys.alone?.valley.meadow.at(spot(30, 5)).leaf == 1698
  expect valleys.painted.herds == unwiped.painted.herds and valleys.margin == unwiped.margin

  pass_until(edit valleys, 1, 2400)
  pass_until(edit unwiped, 1, 2400)
  expect scores(valleys.painted) == [87, 70, 50] and scores(unwiped.painted) == [82, 68, 48]
  expect valleys.alone == unwiped.alone

  pass_until(edit valleys, 2, 100)
  expect valleys.ticks_where(mark => mark.stitches != Stitches {}) == [570, 750, 930]
}
