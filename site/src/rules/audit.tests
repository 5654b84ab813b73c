// Checks a tick of the whole valley against the rules as README.md gives them. It works out each
// figure for itself, so that it shares no slip with the code or the claims. Only the weather, and
// an elk's choice of patch and pace, are taken from the valley.
import ./elk { Elk }
import ./forager { Forager, Pace }
import ./grid { Spot }
import ./herd { Herd }
import ./patch { Patch }
import ./tally { Tally }
import ./valleys { Valleys }

const june_1 = 1440
const last_tick = 3599

// What a test can show that it has met.
pub type Event = leap | snowed_in | calving | starving | way_home | new_year | old_age | stranger

// Passes one tick, and adds what happened in it to `met`.
pub fn pass_audited_tick(edit valleys: Valleys, edit met: Set<Event>) {
  before = valleys.painted
  valleys.pass_tick()
  valley = valleys.painted
  is_new_year = before.tick == last_tick
  expect (valley.year, valley.tick)
    == if is_new_year { (before.year + 1, 0) } else { (before.year, before.tick + 1) }
  if is_new_year { met.add(:new_year) }

  patches = before.after_weather().patches
  var leaves = patches.map(found => Int(found.leaf))
  expect valley.herds.map(herd => herd.dye) == [:madder, :indigo, :saffron]
  for place, herd in valley.herds {
    earlier = before.herds[place].elk
    var tally = copy before.herds[place].tally, too_old = 0
    for was in earlier {
      turn = take_turn(was.forager, patches, edit leaves)
      if turn.waits_snowed_in { met.add(:snowed_in) }
      is_too_old = is_new_year and was.years == 13
      match herd.elk.filter(elk => elk.number == was.number) {
        [now] => {
          expect not is_too_old and now.years == was.years + Int(is_new_year)
          expect_turn_taken(now.forager, was.forager, turn, patches)
          if turn.leaves and now.errand.mood == :leap { met.add(:leap) }
          if turn.leaves and now.errand.mood == :descend { met.add(:way_home) }
        }
        [] if is_too_old => {
          too_old += 1
          met.add(:old_age)
        }
        [] => {
          expect was.forager.body.fat + turn.meal - turn.upkeep <= turn.most_effort
          tally.starved += 1
          met.add(:starving)
        }
        else => panic("two elk share a number")
      }
    }

    for elk in herd.elk.filter(elk => earlier.all(was => was.number != elk.number)) {
      expect if is_new_year { herd.elk.size == 3 } else { before.tick == june_1 }
      expect (elk.years, elk.forager.body.fat)
        == if is_new_year { (2, 4_800_000) } else { (0, 2_400_000) }
      expect elk.forager.body.average == 1500
      if not is_new_year { tally.born += 1 }
      met.add(if is_new_year { :stranger } else { :calving })
    }

    if is_new_year {
      expect_year_counted(herd, earlier, tally, too_old)
    } else {
      expect herd.tally == tally and herd.last_year == before.herds[place].last_year
    }

    expect herd.elk.all(elk => patches[index_of(elk.forager.at)].ground == :turf)
  }

  expect valley.meadow.patches.size == patches.size
  for index, found in valley.meadow.patches {
    if is_new_year {
      expect found.age == 0
    } else {
      expect found.age >= before.meadow.patches[index].age and found.leaf == leaves[index]
    }
  }
}

// An elk of thirteen that's gone may have starved first, which herd.tests tells apart.
fn expect_year_counted(herd: Herd, earlier: [Elk], tally: Tally, too_old: Int) {
  year = herd.last_year else panic("a year has just ended")
  left = herd.elk.filter(elk => earlier.any(was => was.number == elk.number))
  expect (year.began, year.born, year.left) == (tally.began, tally.born, left.size)
  expect year.starved + year.died_old == tally.starved + too_old and year.died_old <= too_old
  expect year.died_old >= earlier.count(was => was.years == 13 and was.forager.body.fat > 3400)

  kilograms = F64(left.sum(elk => elk.forager.body.fat)) / 200_000.0 / F64(left.size)
  expect year.mean_fat == if left.is_empty() { none } else { (kilograms + 0.5).floor().to_int() }
  expect herd.tally == Tally { began: herd.elk.size }
}

// What the rules say of one elk's tick. One that leaves may choose any pace.
data Turn { meal: Int, upkeep: Int, most_effort: Int, leaves: Bool, waits_snowed_in: Bool }

fn take_turn(was: Forager, patches: [Patch], edit leaves: List<Int>) -> Turn {
  index = index_of(was.at)
  has_arrived = was.ticks_left <= 1
  var meal = 0
  if has_arrived and was.stops {
    mouthful = leaves[index] / (if patches[index].snow == 0 { 30 } else { 45 })
    leaves[index] -= mouthful
    meal = mouthful * nourishment(patches[index].age)
  }

  is_restless = has_arrived and F64(meal) < F64(was.body.average)
  sets_out = is_restless and not ways_on(was.at, patches).is_empty()
  Turn {
    meal,
    upkeep: 800 + was.body.fat / 4000,
    most_effort: if sets_out { 2600 } else if has_arrived { 0 } else { cost_of(was.pace).effort },
    leaves: sets_out,
    waits_snowed_in: is_restless and not sets_out,
  }
}

fn expect_turn_taken(now: Forager, was: Forager, turn: Turn, patches: [Patch]) {
  if turn.leaves {
    expect ways_on(was.at, patches).has(now.at) and now.ticks_left == cost_of(now.pace).ticks
  } else {
    expect (now.at, now.pace, now.ticks_left) == (was.at, was.pace, max(was.ticks_left - 1, 0))
  }

  spent = turn.upkeep + (if turn.leaves { cost_of(now.pace).effort } else { turn.most_effort })
  expect now.body.intake == turn.meal
  expect now.body.fat == was.body.fat + turn.meal - spent and now.body.fat > 0
  expect (now.body.eaten, now.body.spent) == (was.body.eaten + turn.meal, was.body.spent + spent)

  // Each tick forgets a thirty-second of the error so far, so this much never adds up to over 0.1.
  average = F64(was.body.average)
  expect F64(now.body.average)
    .is_near(max(average + (F64(turn.meal) - average) / 32.0, 1.0), 0.1 / 32.0)
  if turn.waits_snowed_in { expect F64(turn.meal) < F64(now.body.average) }
}

fn index_of(spot: Spot) -> Int { spot.row * 96 + spot.column }

fn ways_on(from: Spot, patches: [Patch]) -> List<Spot> {
  var ways = List<Spot>()
  for column in max(from.column - 1, 0)..=min(from.column + 1, 95) {
    for row in max(from.row - 1, 0)..=min(from.row + 1, 11) {
      next = Spot { column, row }
      found = patches[index_of(next)]
      if next != from and found.ground == :turf and found.snow <= 600 { ways.push(next) }
    }
  }

  ways
}

// It goes in straight lines between these ages, rounded down.
const nourishment_by_age = [(0, 15), (300, 100), (1100, 100), (2600, 40), (8000, 15)]

fn nourishment(age: Int) -> Int {
  stage = nourishment_by_age[1..].find_where(point => age <= point.0) else panic("older than straw")
  (from, to) = (nourishment_by_age[stage], nourishment_by_age[stage + 1])
  (from.1 * (to.0 - age) + to.1 * (age - from.0)) / (to.0 - from.0)
}

data Cost { ticks: Int, effort: Int }

table cost_of(pace: Pace) -> Cost {
  :walk  => Cost { ticks: 10, effort: 300 }
  :trot  => Cost { ticks: 5, effort: 1200 }
  :bound => Cost { ticks: 3, effort: 2600 }
}
