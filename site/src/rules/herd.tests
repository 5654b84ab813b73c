import ./fixtures { lawn, spot }
import ./grid
import ./patch

fn live_through(edit herd: Herd, age: patch.Age, ticks: Int) {
  var field = lawn(age)
  for tick in 0..ticks {
    for index in 0..grid.spot_count { field.regrow(grid.spot_of(index)) }
    herd.pass_tick(edit field, herd.elk.map(elk => elk.errand.goal), tick % calendar.ticks_per_year)
  }
}

test "cows calve on the first of June if they've fed well, and not otherwise" {
  var fed = Herd(:madder), hungry = Herd(:madder)
  live_through(edit fed, 500, 1441)
  live_through(edit hungry, 5000, 1441)
  expect fed.elk.count(elk => elk.kind() == :calf) == 2
  expect hungry.elk.size == 7
}

test "when the elder dies of old age, the next oldest leads with the route that it knows" {
  var herd = Herd(:madder)
  expect herd.elder()?.memory.route.size == 11
  for _ in 0..3 { herd.pass_winter() }
  expect herd.elder()?.number == 1
  expect herd.elder()?.memory.route.size == 9
}

test "a snowbound herd can starve, and strangers who know no route then take its place" {
  var herd = Herd(:indigo)
  var field = Meadow(_ => patch.Patch(:turf, patch.deepest_snow))
  for _ in 0..6000 { herd.pass_tick(edit field, [], 0) }
  expect herd.elk.is_empty()
  herd.pass_winter()
  expect herd.elk.map(elk => (elk.number, elk.memory.route.size)) == [(7, 0), (8, 0), (9, 0)]
}

// Stations are four columns apart, so that a drift around one doesn't reach the next.
data Member { years: Years, station: Station, route: [Stopover; 2], is_buried: Bool }
type Years = Int where 1 <= it <= 13
type Station = Int where 0 <= it <= 23

test "the elk that are free go on just as if those that are snowed in weren't there" (
  members: [Member; 4],
  age: patch.Age,
  tick: Tick,
) {
  set_time_limit(4m)
  var whole = Herd { dye: :madder }, field = lawn(age)
  for member in members {
    at = spot(member.station * 4 + 1, 5)
    whole.add(member.years, at, member.route)
    if member.is_buried {
      for next in at.around() { field.add_snow(next, 1000) }
    }
  }

  var free = copy whole, same_field = copy field
  free.elk.retain(elk => not elk.forager.is_snowbound(field))
  for _ in 0..60 {
    whole.pass_tick(edit field, [], tick)
    free.pass_tick(edit same_field, [], tick)
    for elk in free.elk { expect whole.elk[elk.number] == elk }
  }
}
