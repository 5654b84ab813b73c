import ./fixtures { lawn }
import ./grid
import ./patch

fn live_through(edit herd: Herd, age: patch.Age, ticks: Int) {
  var field = lawn(age)
  for tick in 0..ticks {
    for index in 0..grid.spot_count { field.regrow(grid.spot_of(index)) }
    herd.pass_tick(edit field, herd.elk.map(elk => elk.errand.goal), tick % calendar.ticks_per_year)
  }
}

test "cows calve on the first of June if they've fed well, and not otherwise" {
  var fed = Herd(:madder), hungry = Herd(:madder)
  live_through(edit fed, 500, 1441)
  live_through(edit hungry, 5000, 1441)
  expect fed.elk.count(elk => elk.kind() == :calf) == 2
  expect hungry.elk.size == 7
}

test "when the elder dies of old age, the next oldest leads with the route that it knows" {
  var herd = Herd(:madder)
  expect herd.elder()?.memory.route.size == 11
  for _ in 0..3 { herd.pass_winter() }
  expect herd.elder()?.number == 1
  expect herd.elder()?.memory.route.size == 9
}

test "a snowbound herd can starve, and strangers who know no route then take its place" {
  var herd = Herd(:indigo)
  var field = Meadow(_ => patch.Patch(:turf, patch.deepest_snow))
  for _ in 0..6000 { herd.pass_tick(edit field, [], 0) }
  expect herd.elk.is_empty()
  herd.pass_winter()
  expect herd.elk.map(elk => (elk.number, elk.memory.route.size)) == [(7, 0), (8, 0), (9, 0)]
}
