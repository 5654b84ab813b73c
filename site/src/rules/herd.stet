// A herd, which follows its oldest member that isn't snowed in.
import ./band { Band }
import ./body
import ./calendar { Month, Tick }
import ./elk { Elk }
import ./grid { Spot }
import ./instinct { Leader }
import ./laws
import ./meadow { Meadow }
import ./memory { Stopover }
import ./tally { HerdYear, Tally }

const most_elk = 11
const fewest_elk = 3
const lifespan = 14
const calving_fat = 26 * body.energy_per_kilogram
const calves_per_year = 2

// Each herd is named for the dye that it's woven in, and has a winter range of its own.
pub table Dye | title: Str | home: Spot {
  madder      | "Madder"   | Spot { column: 8, row: 6 }
  indigo      | "Indigo"   | Spot { column: 11, row: 9 }
  saffron     | "Saffron"  | Spot { column: 4, row: 3 }
}

pub type Herd {
  pub readonly dye: Dye,
  pub readonly elk: List<Elk> = [],
  pub readonly band: Band = Band(),
  pub readonly tally: Tally = Tally {},
  pub readonly last_year: HerdYear? = none,
  next_number: Int = 0,
}
  // No two elk share a number, which is how a card and a puppet find theirs.
  claim @next_number >= 0 and every elk in @elk { 0 <= elk.number < @next_number }
  claim @elk.all_distinct(elk => elk.number)
  // No elk comes or goes uncounted.
  claim @tally.began + @tally.born - @tally.starved == @elk.size

pub fn Herd.new(dye: Dye) -> Herd {
  var herd = Herd { dye }
  route = first_route(dye)
  for years in [11, 8, 6, 5, 3, 3, 1] {
    // The younger an elk is, the less of the route it has learned.
    herd.add(years, dye.home, route[..min(years + 1, route.size)])
  }

  herd
}

// Madder knows the whole valley, Indigo knows three distant meadows, and Saffron is new here.
fn first_route(dye: Dye) -> List<Stopover> {
  places: List<(Int, Int)> = match dye {
    :madder => [
      (11, 6), (19, 6), (27, 5), (35, 6), (43, 3), (51, 2), (59, 4), (67, 4), (75, 5), (83, 6),
      (91, 7),
    ]
    :indigo => [(26, 9), (56, 10), (88, 9)]
    :saffron => []
  }

  places.map(((column, row)) => Stopover {
    at: grid.nearest_spot(column, row),
    tick: 170 + column * 23,
  })
}

fn Herd.add(edit self, years: Int, at: Spot, route: [Stopover] = []) {
  @elk.push(Elk(@next_number, years, at, route))
  @next_number += 1
  if years == 0 { @tally.born += 1 } else { @tally.began += 1 }
}

pub fn Herd.elder(self) -> read Elk? {
  claim never panics
  claim (result is none) == @elk.is_empty()

  // It's the oldest, and of two the same age, the first to have joined.
  claim if result is some(elder) {
    @elk.has(elder) and every other in @elk {
      other.years < elder.years or other.years == elder.years and other.number >= elder.number
    }
  }

  @elk.max_by(elk => (elk.years, -elk.number))
}

pub fn Herd.leader(self, meadow: Meadow) -> read Elk? {
  claim (result is none) == @elk.is_empty()
  claim if result is some(leader) { laws.leads(leader, @elk, meadow) }

  // No herd is led by an elk that can't move while any other can, and a free elder always leads.
  claim if result is some(leader) and leader.forager.is_snowed_in(meadow) {
    every other in @elk { other.forager.is_snowed_in(meadow) }
  }

  claim if @elder() is some(elder) and not elder.forager.is_snowed_in(meadow) {
    result?.number == elder.number
  }

  @elk.max_by(elk => (not elk.forager.is_snowed_in(meadow), elk.years, -elk.number))
}

pub fn Herd.middle_column(self) -> F32? {
  if @elk.is_empty() { return none }
  F32(@elk.sum(elk => elk.forager.at.column)) / F32(@elk.size) + 0.5
}

// It's in kilograms, to the nearest one, with a half going up.
pub fn mean_fat(all: [Elk]) -> Int? {
  claim laws.is_nearest_mean_fat(result, all)

  if all.is_empty() { return none }
  kilogram_each = all.size * body.energy_per_kilogram
  (all.sum(elk => elk.forager.body.fat) + kilogram_each / 2).floor_div(kilogram_each)
}

pub fn Herd.pass_tick(edit self, edit meadow: Meadow, crowd: [Spot], tick: Tick) {
  claim laws.herd_has_ticked(self, old self, old meadow, tick)
  claim identical(meadow, laws.grazed_by_all(old meadow, old @elk))
  claim laws.has_same_snow_and_age(meadow, old meadow)

  // Every elk goes by the leader's place and the leader's own memory.
  claim before Elk.pass_tick(leader: shown) {
    any leader in old @elk {
      laws.leads(leader, old @elk, old meadow)
        and shown.at == leader.forager.at
        and shown.memory == leader.memory
    }
  }

  // Its band goes by the patches that its elk are on as the tick begins.
  spec underfoot = (old @elk).map(elk => (old meadow).at(elk.forager.at))
  claim laws.band_has_ticked(@band, old @band, underfoot, tick)

  @band.pass_tick(tick, @elk.map(elk => meadow.at(elk.forager.at)))
  leading = @leader(meadow) else return
  leader = Leader { at: leading.forager.at, memory: leading.memory, home: @dye.home }
  take_turns(edit @elk, edit meadow, leader, crowd, tick)
  with_starved = @elk.size
  @elk.retain(elk => not elk.forager.body.has_starved())
  @tally.starved += with_starved - @elk.size
  if tick == Month.june.first_tick { @calve() }
}

fn take_turns(edit all: List<Elk>, edit meadow: Meadow, leader: Leader, crowd: [Spot], tick: Tick) {
  // These repeat part of what Herd.pass_tick claims, which is slow to prove without them.
  claim laws.all_have_ticked(all, old all, old meadow)
  claim identical(meadow, laws.grazed_by_all(old meadow, old all))

  for place, edit elk in all {
    invariant identical(meadow, laws.grazed_by_all(old meadow, (old all)[..place]))

    // Each elk so far has had its turn on the meadow that those before it left.
    invariant every done in 0..place {
      laws.elk_has_ticked(
        all[done],
        (old all)[done],
        laws.grazed_by_all(old meadow, (old all)[..done]),
      )
    }

    elk.pass_tick(edit meadow, leader, crowd, tick)
  }
}

// Only a cow that has fed well can raise a calf.
fn Herd.calve(edit self) {
  claim laws.has_only_added_calves(@elk, old @elk, Month.june.first_tick)
  claim @tally == Tally { ..old @tally, born: old @tally.born + @elk.size - old @elk.size }

  mothers = @elk.filter(elk => elk.kind() == :cow and elk.forager.body.fat >= calving_fat)
  for born, mother in mothers {
    if born < calves_per_year and @elk.size < most_elk { @add(0, mother.forager.at) }
  }
}

// The oldest die, and their routes go with them. Strangers join a herd that has dwindled.
pub fn Herd.pass_winter(edit self) {
  claim @elk.size >= 3
  claim laws.herd_has_wintered(@elk, old @elk)
  claim laws.is_counted_afresh(self, old self)

  (score, before_winter) = (@band.score(), @elk.size)
  @band.pass_winter()
  @elk.retain(elk => elk.years + 1 < lifespan)

  // These are the elk that the claim spares.
  proof filter_same(old @elk, elk => elk.years + 1 < lifespan, elk => elk.years < 13)

  @last_year = HerdYear {
    score,
    began: @tally.began,
    born: @tally.born,
    starved: @tally.starved,
    died_old: before_winter - @elk.size,
    left: @elk.size,
    mean_fat: mean_fat(@elk),
  }

  @tally = Tally { began: @elk.size }
  for edit elk in @elk { elk.pass_winter() }
  spec spared = @elk
  while @elk.size < fewest_elk {
    invariant spared.size <= @elk.size <= max(spared.size, 3)
    invariant every place in 0..spared.size { identical(@elk[place], spared[place]) }
    invariant every place in spared.size..@elk.size { laws.is_new(@elk[place], 2, 24) }

    @add(2, @dye.home)
  }
}
