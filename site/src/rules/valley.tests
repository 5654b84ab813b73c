import ./audit { Event, pass_audited_tick }
import ./band { Pick }
import ./fixtures { bury_madder, opening_day, over, spots_in }
import ./patch

// Only the date is changed, which spares a test the wait for it.
pub fn with_date(take valley: Valley, year: Int, tick: Tick) -> Valley {
  Valley { ..valley, year, tick }
}

pub fn with_meadow(take valley: Valley, take meadow: Meadow) -> Valley {
  Valley { ..valley, meadow }
}

pub fn with_herd(take valley: Valley, take herd: Herd) -> Valley {
  valley.herds[Int(herd.dye)] = herd
  valley
}

fn Valley.pass_ticks(edit self, ticks: Int) {
  for _ in 0..ticks { @pass_tick() }
}

fn Valley.columns(self) -> List<Int> {
  @herds.flat_map(herd => herd.elk.map(elk => Int(elk.forager.at.column)))
}

fn Valley.scores(self) -> List<Int> { @herds.map(herd => herd.band.score()) }

test "left alone, every elk climbs to the top by August and is home for the winter" {
  var valley = Valley()
  valley.pass_ticks(calendar.autumn_begins)
  summer = valley.columns()
  expect summer.size >= 21 and summer.all(column => column >= 80)

  valley.pass_ticks(calendar.ticks_per_year - calendar.autumn_begins)
  expect (valley.year, valley.tick) == (2, 0)
  expect valley.columns().size == summer.size and valley.columns().all(column => column <= 16)
}

test "the more of the route an elder knows, the fatter it is after the spring" {
  var valley = Valley()
  valley.pass_ticks(calendar.spring_ends)
  fat = valley.herds.map(herd => herd.elk[0].forager.body.fat)
  expect fat[0] > fat[1] > fat[2]
}

test "left alone for twelve years, the herds live on, and the newcomers learn the way" {
  set_time_limit(4m)
  var valley = Valley(), scores = List<Int>()
  for _ in 0..12 {
    valley.pass_ticks(calendar.ticks_per_year - 1)
    expect valley.columns().size >= 15 and valley.columns().all(column => column <= 16)
    scores.push(valley.herd(:saffron).band.score())
    valley.pass_tick()
  }

  // The first and ninth years have the same weather.
  expect scores[0] < 60 and scores[8] > 85
}

test "sunshine under a lagging herd hurries it on to better grass" {
  var helped = Valley(), alone = Valley()
  alone.pass_ticks(calendar.spring_ends)
  for _ in 0..calendar.spring_ends / 10 {
    spots = helped.herd(:saffron).elk.map(elk => elk.forager.at)
    if spots.first_where(spot => 1500 < helped.meadow.at(spot).age < 2700) is some(spot) {
      for _ in 0..60 { helped.dab(:sunshine, over(spot)) }
    }

    helped.pass_ticks(10)
  }

  expect helped.herd(:saffron).band.score() > alone.herd(:saffron).band.score() + 20
}

test "late snow on the tender grass keeps it young for a lagging herd" {
  var helped = Valley(), alone = Valley()
  alone.pass_ticks(calendar.spring_ends)
  for _ in 0..calendar.spring_ends / 200 {
    column = helped.herd(:saffron).elk[0].forager.at.column + 7
    for row in 0..grid.rows * 3 { helped.dab(:snow, over(grid.nearest_spot(column, row / 3))) }
    helped.pass_ticks(200)
  }

  expect helped.herd(:saffron).band.score() > alone.herd(:saffron).band.score() + 3
}

test "left alone, Madder keeps up best in the first two years" {
  var valley = Valley()
  valley.pass_ticks(calendar.spring_ends)
  expect valley.scores() == [92, 73, 51]
  valley.pass_ticks(calendar.ticks_per_year)
  expect valley.scores() == [84, 81, 62]
}

test "on March 4, Madder's elder leaves a meal that's only a little below its average" {
  var valley = Valley()
  valley.pass_ticks(46)
  was = copy valley.herd(:madder).elk[0].forager
  expect calendar.date(valley.tick) == "March 4" and was.at == Spot { column: 9, row: 6 }

  valley.pass_tick()
  now = valley.herd(:madder).elk[0].forager
  expect now.body.intake == 675 and now.at != was.at
  expect F64(was.body.average).is_near(683.1, 0.1)
}

test "a buried herd is woven as too late, and its score falls" {
  var valley = opening_day()
  woven = valley.herd(:madder).band.woven
  bury_madder(edit valley)
  valley.pass_ticks(300)
  expect valley.herd(:madder).band.picks[woven..]
    == List.filled(20, Pick { timing: :late, freshness: 0 })
  expect valley.scores() == [47, 51, 50]
}

test "a herd that's kept buried until August only scores for the days before" {
  var valley = opening_day()
  while valley.tick < calendar.spring_ends {
    bury_madder(edit valley)
    valley.pass_ticks(184)
  }

  expect calendar.date(valley.tick) == "August 1"
  expect valley.herd(:madder).band.score() == 17
}

test "a herd that has been buried for weeks sets out as soon as it's dug out" {
  var valley = opening_day()
  bury_madder(edit valley)
  valley.pass_ticks(290)
  buried = valley.herd(:madder).elk.map(elk => elk.forager.at)
  for spot in spots_in(16, 22) {
    while valley.meadow.at(spot).is_drift() { valley.dab(:sunshine, over(spot)) }
  }

  valley.pass_tick()
  for place, elk in valley.herd(:madder).elk { expect elk.forager.at != buried[place] }
}

test "a straggler that's freed in August doesn't run on to the summit all through the fall" {
  var valley = opening_day()
  drift = valley.herd(:indigo).elk[6].forager.at
  while valley.tick < 2450 {
    if valley.meadow.at(drift).snow < 2000 {
      for _ in 0..20 { valley.dab(:snow, over(drift)) }
    }

    valley.pass_tick()
  }

  valley.pass_ticks(calendar.autumn_begins - 2450)
  expect valley.herd(:indigo).elk[6].errand.mood == :hurry
  expect valley.herd(:indigo).elk[6].forager.at.column == 16

  // It only strolls toward its herd, and goes down with them when they come by.
  while valley.tick < calendar.Month.december.first_tick {
    valley.pass_ticks(10)
    straggler = valley.herd(:indigo).elk[6]
    expect straggler.errand.mood != :hurry and straggler.forager.at.column < 30
  }

  expect valley.columns().all(column => column <= 16)
}

test "left alone, the valley keeps its rules on every tick until the first elders die of old age" {
  set_time_limit(4m)
  var valley = Valley(), met = Set<Event>()
  while valley.year < 4 { pass_audited_tick(edit valley, edit met) }
  for event in [Event.leap, :calving, :way_home, :new_year, :old_age] { expect met.has(event) }
}

fn Valley.snow_in(edit self, dye: Dye) {
  for spot in @herd(dye).elk.map(elk => elk.forager.at) {
    while spot.around().any(next => @meadow.at(next).snow < 1500) { @dab(:snow, over(spot)) }
  }
}

test "the rules hold while a herd is kept under snow until it starves, and strangers replace it" {
  set_time_limit(4m)
  var valley = Valley(), met = Set<Event>()
  while not met.has(:stranger) and valley.year < 4 {
    valley.snow_in(:saffron)
    pass_audited_tick(edit valley, edit met)
  }

  for event in [Event.snowed_in, :starving, :stranger] { expect met.has(event) }
}

// It lands near a herd's elder, where it can make a difference.
data Meddling { dye: Dye, paint: Paint, offset: (Nudge, Nudge), dabs: Count, ticks: Count }
type Nudge = Int where -2 <= it <= 2
type Count = Int where 0 <= it <= 30

fn Valley.meddle(edit self, meddling: Meddling) {
  near = @herd(meddling.dye).elk.first()?.forager.at else meddling.dye.home
  center = grid.nearest_spot(near.column + meddling.offset.0, near.row + meddling.offset.1)
  for _ in 0..meddling.dabs { @dab(meddling.paint, over(center)) }
}

test "the three rules hold for every elk, however the viewer meddles" (meddlings: [Meddling; 5]) {
  set_time_limit(4m)
  var valley = Valley(), met = Set<Event>()
  for meddling in meddlings {
    valley.meddle(meddling)
    for _ in 0..meddling.ticks { pass_audited_tick(edit valley, edit met) }
  }
}

// How a drawn year begins: with which spring, and with one herd that has gone without food.
data Start { spring: weather.Spring, hungry: Dye, fasted: Fast }
type Fast = Int where 0 <= it <= 3600

// The herds are two winters older than usual, so this year is their elders' last.
fn Valley.starting(start: Start) -> Valley {
  var valley = Valley { ..Valley(), year: Int(start.spring) + 1 }
  var drifts = Meadow(_ => patch.Patch(:turf, patch.deepest_snow))
  for edit herd in valley.herds {
    for _ in 0..2 { herd.pass_winter() }
    if herd.dye != start.hungry { continue }
    for _ in 0..start.fasted { herd.pass_tick(edit drifts, [], 1) }
  }

  valley
}

// Each meddling has 300 ticks of the year, and comes `ticks` tens into them.
fn meddle_for_a_year(start: Start, meddlings: [Meddling; 12]) -> Set<Event> {
  var valley = Valley.starting(start), met = Set<Event>()
  for meddling in meddlings {
    for tick in 1..=300 {
      if tick == max(meddling.ticks * 10, 1) { valley.meddle(meddling) }
      pass_audited_tick(edit valley, edit met)
    }
  }

  for _ in 0..30 { pass_audited_tick(edit valley, edit met) }
  met
}

test "the rules hold through a whole year of meddling, and into the next" (
  start: Start,
  meddlings: [Meddling; 12],
) {
  set_time_limit(20m)
  met = meddle_for_a_year(start, meddlings)
  expect met.has(:new_year) and met.has(:old_age)
}

// A drawn year needn't have every event, so this one shows that they're all within its reach.
test "a year of heavy meddling meets every event" {
  set_time_limit(4m)
  heavy = Meddling { dye: :saffron, paint: :snow, offset: (0, 0), dabs: 30, ticks: 15 }
  met = meddle_for_a_year(Start { spring: :late, hungry: :saffron, fasted: 3600 }, [heavy; 12])
  expect Event.all.filter(event => not met.has(event)) == []
}
