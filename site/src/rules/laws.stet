// What a tick, a winter and a brush may do, said once so that every level from a forager to the
// world can claim it. Only proofs read this file. Where it calls the code's own helpers, such as
// `next_bite` and `upkeep`, they have claims of their own.
import ./almanac { Entry }
import ./band { Band }
import ./body { FineEnergy }
import ./brush { Center }
import ./elk { Elk }
import ./forager { Forager, effort_at, has_way_on }
import ./grid { Spot }
import ./herd { Herd }
import ./meadow { Meadow, is_no_younger }
import ./patch { Patch }
import ./tally { HerdYear }
import ./valley { Valley }
import ./valleys { Valleys }
import ./weather

// The claims have their own dates, so that a slip in the calendar can't change both.
pub const june_1 = 1440
pub const august_1 = 2400
pub const september_1 = 2560
pub const october_1 = 2800
const last_tick = 3599

// An elk eats if it has reached its patch, and isn't only passing through.
pub spec fn grazes(was: Forager) -> Bool { was.ticks_left <= 1 and was.stops }

// It leaves exactly when its intake is below its average and there's a way on, and then steps to a
// passable neighbor.
pub spec fn keeps_leaving_rule(now: Forager, was: Forager, meadow: Meadow) -> Bool {
  is_poor = FineEnergy(now.body.intake) < was.body.average
  leaves = was.ticks_left <= 1 and is_poor and has_way_on(meadow, was.at)
  if not leaves { return now.at == was.at }
  was.at.steps_to(now.at) == 1 and meadow.at(now.at).is_passable()
}

// A step takes as long as its pace says, so the rule can't be put off by never arriving. An elk
// that stays has its head down for the next tick.
pub spec fn keeps_pace(now: Forager, was: Forager) -> Bool {
  if now.at != was.at {
    return now.ticks_left == now.pace.ticks and now.came_from == was.at
  }

  if was.ticks_left <= 1 { return now.ticks_left == 0 and now.stops }
  now.ticks_left == was.ticks_left - 1 and now.pace == was.pace and now.stops == was.stops
}

// It eats one bite or none, pays for one tick, and its fat changes by just the difference.
pub spec fn keeps_accounts(now: Forager, was: Forager, meadow: Meadow) -> Bool {
  eaten = if grazes(was) { meadow.at(was.at).next_bite() } else { 0 }
  spent = was.body.upkeep() + (if now.ticks_left > 0 { effort_at(now.pace) } else { 0 })
  now.body.intake == eaten
    and now.body.fat == was.body.fat + eaten - spent
    and now.body.eaten == was.body.eaten + eaten
    and now.body.spent == was.body.spent + spent
    and now.body.average == body.next_average(was.body.average, eaten)
}

// `meadow` is as the elk found it when its turn came.
pub spec fn elk_has_ticked(now: Elk, was: Elk, meadow: Meadow) -> Bool {
  opaque

  now.number == was.number
    and now.years == was.years
    and keeps_leaving_rule(now.forager, was.forager, meadow)
    and keeps_pace(now.forager, was.forager)
    and keeps_accounts(now.forager, was.forager, meadow)
}

// What an elk's turn leaves of the meadow.
pub spec fn grazed_by(meadow: Meadow, was: Forager) -> Meadow {
  if grazes(was) { meadow.bitten(was.at) } else { meadow }
}

pub spec fn is_snowed_in(elk: Elk, meadow: Meadow) -> Bool {
  elk.forager.ticks_left == 0 and not has_way_on(meadow, elk.forager.at)
}

// A herd's leader is its oldest elk that isn't snowed in, and of two the same age, the first to
// have joined. If all are snowed in, it's the elder.
pub spec fn leads(leader: Elk, all: [Elk], meadow: Meadow) -> Bool {
  all.has(leader) and every other in all {
    is_senior =
      other.years < leader.years or other.years == leader.years and other.number >= leader.number
    if is_snowed_in(leader, meadow) {
      is_snowed_in(other, meadow) and is_senior
    } else {
      is_snowed_in(other, meadow) or is_senior
    }
  }
}

// The elk take their turns in order, so each gets what those before it have left.
pub spec fn grazed_by_all(meadow: Meadow, elk: [Elk]) -> Meadow {
  last = elk.last() else return meadow
  grazed_by(grazed_by_all(meadow, elk[..elk.size - 1]), last.forager)
}

pub spec fn all_have_ticked(now: [Elk], was: [Elk], meadow: Meadow) -> Bool {
  now.size == was.size and every place in 0..was.size {
    elk_has_ticked(now[place], was[place], grazed_by_all(meadow, was[..place]))
  }
}

// `underfoot` has the patch that each elk of a herd is on.
pub spec fn clear_of_drifts(underfoot: [Patch]) -> List<Patch> {
  underfoot.filter(found => found.snow <= patch.wading_depth)
}

// A herd earns the mean quality of the grass under its elk, with 0 for each that's in a drift.
pub spec fn earned_on(underfoot: [Patch]) -> Int {
  clear_of_drifts(underfoot).sum(found => patch.quality(found.age)) / max(underfoot.size, 1)
}

pub spec fn is_spring_pick(tick: Int) -> Bool { tick < august_1 and tick % 15 == 0 }

// Each of the spring's picks has all that the herd earned, and no pick has more. One that's wholly
// in drifts is never woven as in step, and its score can't rise.
pub spec fn band_has_ticked(now: Band, was: Band, underfoot: [Patch], tick: Int) -> Bool {
  (earned, is_all_in_drifts) = (earned_on(underfoot), clear_of_drifts(underfoot).is_empty())
  if is_all_in_drifts and now.score() > was.score() { return false }
  if is_spring_pick(tick)
      and (now.woven != was.woven + 1 or now.picks.last()?.freshness != earned) {
    return false
  }

  if now.woven <= was.woven { return true }
  pick = now.picks.last() else return true
  pick.freshness <= earned and not (is_all_in_drifts and pick.timing == :in_step)
}

// It has yet to eat or spend anything.
pub spec fn is_new(elk: Elk, years: Int, kilograms: Int) -> Bool {
  state = elk.forager.body
  elk.years == years
    and state.fat == kilograms * 200_000
    and state.eaten == 0
    and state.spent == 0
    and state.average == 1500
}

pub spec fn survivors(elk: [Elk]) -> List<Elk> { elk.filter(one => one.forager.body.fat > 0) }

// Every elk goes through just one tick. Those that it leaves with no fat are gone, and no others
// are. Nobody joins but calves, on the first of June. The tally counts just those.
pub spec fn herd_has_ticked(now: Herd, was: Herd, meadow: Meadow, tick: Int) -> Bool {
  opaque

  any ticked: List<Elk> {
    all_have_ticked(ticked, was.elk, meadow)
      and has_only_added_calves(now.elk, survivors(ticked), tick)
      and now.tally.began == was.tally.began
      and now.tally.starved == was.tally.starved + was.elk.size - survivors(ticked).size
      and now.tally.born == was.tally.born + now.elk.size - survivors(ticked).size
  }
}

pub spec fn has_only_added_calves(now: [Elk], grown: [Elk], tick: Int) -> Bool {
  grown.size <= now.size <= grown.size + (if tick == june_1 { 2 } else { 0 })
    and identical(now[..grown.size], grown)
    and every place in grown.size..now.size { is_new(now[place], 0, 12) }
}

pub spec fn is_a_year_older(now: Elk, was: Elk) -> Bool {
  now.number == was.number and now.years == was.years + 1 and identical(now.forager, was.forager)
}

// Every elk is a year older, with the same fat and in the same place. Those that reach fourteen are
// gone, and no others are. Strangers only join to make the herd up to three.
pub spec fn herd_has_wintered(now: [Elk], was: [Elk]) -> Bool {
  opaque

  spared = was.filter(elk => elk.years < 13)
  now.size == max(spared.size, 3)
    and (every place in 0..spared.size { is_a_year_older(now[place], spared[place]) })
    and (every place in spared.size..now.size { is_new(now[place], 2, 24) })
}

// The mean is less than half a kilogram above the figure, and no more than half below it.
pub spec fn is_nearest_mean_fat(kilograms: Int?, all: [Elk]) -> Bool {
  figure = kilograms else return all.is_empty()
  excess = all.sum(elk => elk.forager.body.fat) - figure * 200_000 * all.size
  -100_000 * all.size <= excess < 100_000 * all.size
}

// `was` is the herd after the year's last tick, so those that starved in it are already gone.
pub spec fn is_true_record(year: HerdYear, was: Herd) -> Bool {
  spared = was.elk.filter(elk => elk.years < 13)
  year.score == was.band.score()
    and (year.began, year.born, year.starved)
      == (was.tally.began, was.tally.born, was.tally.starved)
    and year.died_old == was.elk.size - spared.size
    and year.left == spared.size
    and year.began + year.born - year.starved - year.died_old == year.left
    and is_nearest_mean_fat(year.mean_fat, spared)
}

// The old year is written down, and the new one is begun by all who are there, strangers included.
pub spec fn is_counted_afresh(now: Herd, was: Herd) -> Bool {
  opaque

  now.last_year is some(year)
    and is_true_record(year, was)
    and (now.tally.began, now.tally.born, now.tally.starved) == (now.elk.size, 0, 0)
}

// The herds take turns too.
pub spec fn grazed_by_herds(meadow: Meadow, herds: [Herd]) -> Meadow {
  last = herds.last() else return meadow
  grazed_by_all(grazed_by_herds(meadow, herds[..herds.size - 1]), last.elk)
}

pub spec fn is_last_tick(tick: Int) -> Bool { tick == last_tick }

// The year's last tick is a tick like any other, and then a winter.
pub spec fn herd_has_moved_on(now: Herd, was: Herd, meadow: Meadow, tick: Int) -> Bool {
  opaque

  if not is_last_tick(tick) { return herd_has_ticked(now, was, meadow, tick) }
  any ticked: Herd {
    herd_has_ticked(ticked, was, meadow, tick)
      and herd_has_wintered(now.elk, ticked.elk)
      and is_counted_afresh(now, ticked)
  }
}

// The weather comes first, and then each herd has one turn.
pub spec fn herds_have_ticked(now: [Herd], was: Valley) -> Bool {
  pasture = was.after_weather()
  now.size == was.herds.size and every place in 0..now.size {
    found = grazed_by_herds(pasture, was.herds[..place])
    herd_has_moved_on(now[place], was.herds[place], found, was.tick)
  }
}

// Grass is no younger, unless the year has just ended.
pub spec fn valley_has_ticked(now: Valley, was: Valley) -> Bool {
  if not herds_have_ticked(now.herds, was) { return false }
  if is_last_tick(was.tick) { return now.year == was.year + 1 and now.tick == 0 }
  now.year == was.year and now.tick == was.tick + 1 and is_no_younger(now.meadow, was.meadow)
}

// A brush leaves the elk and the date alone, makes no grass younger, and adds or takes no leaf.
pub spec fn is_only_painted(now: Valley, was: Valley) -> Bool {
  identical(now.herds, was.herds)
    and now.year == was.year
    and now.tick == was.tick
    and is_no_younger(now.meadow, was.meadow)
    and has_same_turf(now.meadow, was.meadow)
}

pub spec fn has_same_turf(now: Meadow, was: Meadow) -> Bool {
  every index, found in now.patches {
    found.ground == was.patches[index].ground and found.leaf == was.patches[index].leaf
  }
}

// Its snow and the age of its grass follow from the date, whatever its elk have done.
pub spec fn has_only_had_weather(valley: Valley) -> Bool {
  weather.is_left_to_itself(valley.meadow, weather.spring_of(valley.year), valley.tick)
}

pub spec fn has_same_snow_and_age(now: Meadow, was: Meadow) -> Bool {
  every index in 0..grid.spot_count {
    now.patches[index].snow_and_age() == was.patches[index].snow_and_age()
  }
}

// Every brush reaches one column and two rows from where it's centered.
pub spec fn is_in_reach(spot: Spot, column: Int, row: Int) -> Bool {
  (spot.column - column).abs() <= 1 and (spot.row - row).abs() <= 2
}

// Within reach, a patch gets the `unpainted` snow and age, unless its grass is older already.
// Beyond that, nothing changes.
pub spec fn is_wiped(
  now: Patch,
  was: Patch,
  unpainted: (Int, Int),
  spot: Spot,
  center: Center,
) -> Bool {
  if not is_in_reach(spot, center.column, center.row) { return now == was }
  (snow, age) = unpainted
  now.snow == snow
    and now.age == (if was.age > age { was.age } else { age })
    and (now.ground, now.leaf) == (was.ground, was.leaf)
}

// Only the date says what's put back, so no elk of either valley has any part in it.
pub spec fn is_wiped_to_the_weather(now: Valley, was: Valley, center: Center) -> Bool {
  every index in 0..grid.spot_count {
    spot = grid.spot_of(index)
    unpainted = weather.left_to_itself(spot, weather.spring_of(was.year), was.tick)
    is_wiped(now.meadow.patches[index], was.meadow.patches[index], unpainted, spot, center)
  }
}

// No brush has reached the valley left alone or the almanac.
pub spec fn is_spared_by_brush(now: Valleys, was: Valleys) -> Bool {
  identical(now.left_alone(), was.left_alone()) and identical(now.almanac, was.almanac)
}

// The valley left alone ticks as it would by itself. When the year ends, both go into the almanac,
// and it starts again from the painted one, as the winter has left that.
pub spec fn left_alone_has_ticked(now: Valleys, was: Valleys) -> Bool {
  alone = was.left_alone().after_tick()
  if not valley_has_ticked(alone, was.left_alone()) { return false }
  if not is_last_tick(was.painted.tick) {
    return identical(now.left_alone(), alone) and identical(now.almanac, was.almanac)
  }

  identical(now.left_alone(), was.painted.after_tick())
    and has_new_entry(now.almanac.entries, was.almanac.entries)
    and is_entry_for(now.almanac.entries[0], was)
}

// The older entries are as they were, and the latest forty are kept.
pub spec fn has_new_entry(now: [Entry], was: [Entry]) -> Bool {
  now.size == min(was.size + 1, 40)
    and every place in 1..now.size { identical(now[place], was[place - 1]) }
}

// `ending` is at the year's last tick.
pub spec fn is_entry_for(entry: Entry, ending: Valleys) -> Bool {
  entry.year == ending.painted.year
    and is_last_year_in(entry.herds, ending.painted.after_tick())
    and (entry.alone is none) == (ending.alone is none)
    and (entry.alone is none
      or entry.alone is some(herds) and is_last_year_in(herds, ending.left_alone().after_tick()))
}

pub spec fn is_last_year_in(years: [HerdYear], valley: Valley) -> Bool {
  years.size == 3 and every place in 0..3 { valley.herds[place].last_year == years[place] }
}
