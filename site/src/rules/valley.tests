import ./audit { Event, pass_audited_tick }
import ./band { Pick }
import ./fixtures {
  bury_madder, dab_often, opening_day, over, pass_until, scores, snow_in, spots_in,
}
import ./patch
import ./valleys { Valleys, valleys_from }

// Only the date is changed, which spares a test the wait for it.
pub fn with_date(take valley: Valley, year: Int, tick: Tick) -> Valley {
  Valley { ..valley, year, tick }
}

pub fn with_meadow(take valley: Valley, take meadow: Meadow) -> Valley {
  Valley { ..valley, meadow }
}

pub fn with_herd(take valley: Valley, take herd: Herd) -> Valley {
  valley.herds[Int(herd.dye)] = herd
  valley
}

fn Valley.columns(self) -> List<Int> {
  @herds.flat_map(herd => herd.elk.map(elk => Int(elk.forager.at.column)))
}

test "left alone, every elk climbs to the top by August and is home for the winter" {
  var valleys = Valleys()
  pass_until(edit valleys, 1, calendar.autumn_begins)
  summer = valleys.painted.columns()
  expect summer.size >= 21 and summer.all(column => column >= 80)

  pass_until(edit valleys, 2, 0)
  expect (valleys.painted.year, valleys.painted.tick) == (2, 0)
  expect valleys.painted.columns().size == summer.size
    and valleys.painted.columns().all(column => column <= 16)
}

test "the more of the route an elder knows, the fatter it is after the spring" {
  var valleys = Valleys()
  pass_until(edit valleys, 1, calendar.spring_ends)
  fat = valleys.painted.herds.map(herd => herd.elk[0].forager.body.fat)
  expect fat[0] > fat[1] > fat[2]
}

test "left alone for twelve years, the herds live on, and the newcomers learn the way" {
  set_time_limit(4m)
  var valleys = Valleys(), saffron = List<Int>()
  for year in 1..=12 {
    pass_until(edit valleys, year, calendar.ticks_per_year - 1)
    expect valleys.painted.columns().size >= 15
      and valleys.painted.columns().all(column => column <= 16)
    saffron.push(valleys.painted.herd(:saffron).band.score())
  }

  // The first and ninth years have the same weather.
  expect saffron[0] < 60 and saffron[8] > 85
}

test "sunshine under a lagging herd hurries it on to better grass" {
  var helped = Valleys(), alone = Valleys()
  pass_until(edit alone, 1, calendar.spring_ends)
  for tick in 0..calendar.spring_ends by 10 {
    spots = helped.painted.herd(:saffron).elk.map(elk => elk.forager.at)
    if spots.first_where(spot => 1500 < helped.painted.meadow.at(spot).age < 2700) is some(spot) {
      dab_often(edit helped, 60, :sunshine, spot)
    }

    pass_until(edit helped, 1, tick + 10)
  }

  expect helped.painted.herd(:saffron).band.score() > alone.painted.herd(:saffron).band.score() + 20
}

test "late snow on the tender grass keeps it young for a lagging herd" {
  var helped = Valleys(), alone = Valleys()
  pass_until(edit alone, 1, calendar.spring_ends)
  for tick in 0..calendar.spring_ends by 200 {
    column = helped.painted.herd(:saffron).elk[0].forager.at.column + 7
    for row in 0..grid.rows {
      dab_often(edit helped, 3, :snow, grid.nearest_spot(column, row))
    }

    pass_until(edit helped, 1, tick + 200)
  }

  expect helped.painted.herd(:saffron).band.score() > alone.painted.herd(:saffron).band.score() + 3
}

test "left alone, Madder keeps up best in the first two years" {
  var valleys = Valleys()
  pass_until(edit valleys, 1, calendar.spring_ends)
  expect scores(valleys.painted) == [92, 73, 51]
  pass_until(edit valleys, 2, calendar.spring_ends)
  expect scores(valleys.painted) == [84, 81, 62]
}

test "on March 4, Madder's elder leaves a meal that's only a little below its average" {
  var valleys = Valleys()
  pass_until(edit valleys, 1, 46)
  was = copy valleys.painted.herd(:madder).elk[0].forager
  expect calendar.date(valleys.painted.tick) == "March 4" and was.at == Spot { column: 9, row: 6 }

  valleys.pass_tick()
  now = valleys.painted.herd(:madder).elk[0].forager
  expect now.body.intake == 675 and now.at != was.at
  expect F64(was.body.average).is_near(683.1, 0.1)
}

test "a buried herd is woven as too late, and its score falls" {
  var valleys = opening_day()
  woven = valleys.painted.herd(:madder).band.woven
  bury_madder(edit valleys)
  pass_until(edit valleys, 1, 860)
  expect valleys.painted.herd(:madder).band.picks[woven..]
    == List.filled(20, Pick { timing: :late, freshness: 0 })
  expect scores(valleys.painted) == [47, 51, 50]
}

test "a herd that's kept buried until August only scores for the days before" {
  var valleys = opening_day()
  for tick in 560..calendar.spring_ends by 184 {
    bury_madder(edit valleys)
    pass_until(edit valleys, 1, tick + 184)
  }

  expect calendar.date(valleys.painted.tick) == "August 1"
  expect valleys.painted.herd(:madder).band.score() == 17
}

test "a herd that has been buried for weeks sets out as soon as it's dug out" {
  var valleys = opening_day()
  bury_madder(edit valleys)
  pass_until(edit valleys, 1, 850)
  buried = valleys.painted.herd(:madder).elk.map(elk => elk.forager.at)
  for spot in spots_in(16, 22) {
    while valleys.painted.meadow.at(spot).is_drift() { valleys.dab(:sunshine, over(spot)) }
  }

  valleys.pass_tick()
  for place, elk in valleys.painted.herd(:madder).elk { expect elk.forager.at != buried[place] }
}

test "a straggler that's freed in August doesn't run on to the summit all through the fall" {
  var valleys = opening_day()
  drift = valleys.painted.herd(:indigo).elk[6].forager.at
  while valleys.painted.tick < 2450 {
    if valleys.painted.meadow.at(drift).snow < 2000 { dab_often(edit valleys, 20, :snow, drift) }

    valleys.pass_tick()
  }

  pass_until(edit valleys, 1, calendar.autumn_begins)
  expect valleys.painted.herd(:indigo).elk[6].errand.mood == :hurry
  expect valleys.painted.herd(:indigo).elk[6].forager.at.column == 16

  // It only strolls toward its herd, and goes down with them when they come by.
  for tick in calendar.autumn_begins..calendar.Month.december.first_tick by 10 {
    pass_until(edit valleys, 1, tick + 10)
    straggler = valleys.painted.herd(:indigo).elk[6]
    expect straggler.errand.mood != :hurry and straggler.forager.at.column < 30
  }

  expect valleys.painted.columns().all(column => column <= 16)
}

test "left alone, the valley keeps its rules on every tick until the first elders die of old age" {
  set_time_limit(4m)
  var valleys = Valleys(), met = Set<Event>()
  while valleys.painted.year < 4 { pass_audited_tick(edit valleys, edit met) }
  for event in [Event.leap, :calving, :way_home, :new_year, :old_age] { expect met.has(event) }
}

test "the rules hold while a herd is kept under snow until it starves, and strangers replace it" {
  set_time_limit(4m)
  var valleys = Valleys(), met = Set<Event>()
  while not met.has(:stranger) and valleys.painted.year < 4 {
    for elk in copy valleys.painted.herd(:saffron).elk {
      snow_in(edit valleys, elk.forager.at, 1500)
    }

    pass_audited_tick(edit valleys, edit met)
  }

  for event in [Event.snowed_in, :starving, :stranger] { expect met.has(event) }
}

// It lands near a herd's elder, where it can make a difference.
data Meddling { dye: Dye, paint: Paint, offset: (Nudge, Nudge), dabs: Count, ticks: Count }
type Nudge = Int where -2 <= it <= 2
type Count = Int where 0 <= it <= 30

fn meddle(edit valleys: Valleys, meddling: Meddling) {
  near = valleys.painted.herd(meddling.dye).elk.first()?.forager.at else meddling.dye.home
  center = grid.nearest_spot(near.column + meddling.offset.0, near.row + meddling.offset.1)
  dab_often(edit valleys, meddling.dabs, meddling.paint, center)
}

test "the three rules hold for every elk, however the viewer meddles" (meddlings: [Meddling; 5]) {
  set_time_limit(4m)
  var valleys = Valleys(), met = Set<Event>()
  for meddling in meddlings {
    meddle(edit valleys, meddling)
    for _ in 0..meddling.ticks { pass_audited_tick(edit valleys, edit met) }
  }
}

// How a drawn year begins: with which spring, and with one herd that has gone without food.
data Start { spring: weather.Spring, hungry: Dye, fasted: Fast }
type Fast = Int where 0 <= it <= 3600

// The herds are two winters older than usual, so this year is their elders' last.
fn Valley.starting(start: Start) -> Valley {
  var valley = Valley { ..Valley(), year: Int(start.spring) + 1 }
  var drifts = Meadow(_ => patch.Patch(:turf, patch.deepest_snow))
  for edit herd in valley.herds {
    for _ in 0..2 { herd.pass_winter() }
    if herd.dye != start.hungry { continue }
    for _ in 0..start.fasted { herd.pass_tick(edit drifts, [], 1) }
  }

  valley
}

// Each meddling has 300 ticks of the year, and comes `ticks` tens into them.
fn meddle_for_a_year(start: Start, meddlings: [Meddling; 12]) -> Set<Event> {
  var valleys = valleys_from(Valley.starting(start)), met = Set<Event>()
  for meddling in meddlings {
    for tick in 1..=300 {
      if tick == max(meddling.ticks * 10, 1) { meddle(edit valleys, meddling) }
      pass_audited_tick(edit valleys, edit met)
    }
  }

  for _ in 0..30 { pass_audited_tick(edit valleys, edit met) }
  met
}

test "the rules hold through a whole year of meddling, and into the next" (
  start: Start,
  meddlings: [Meddling; 12],
) {
  set_time_limit(20m)
  met = meddle_for_a_year(start, meddlings)
  expect met.has(:new_year) and met.has(:old_age)
}

// A drawn year needn't have every event, so this one shows that they're all within its reach.
test "a year of heavy meddling meets every event" {
  set_time_limit(4m)
  heavy = Meddling { dye: :saffron, paint: :snow, offset: (0, 0), dabs: 30, ticks: 15 }
  met = meddle_for_a_year(Start { spring: :late, hungry: :saffron, fasted: 3600 }, [heavy; 12])
  expect Event.all.filter(event => not met.has(event)) == []
}
