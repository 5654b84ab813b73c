import ./elk { with_fat }
import ./fixtures { drifts_around, herd_of_four, lawn, spot }
import ./grid
import ./patch

// Madder, with just these elk, whose numbers have to count up from 0.
pub fn herd_of(take elk: List<Elk>) -> Herd {
  Herd { dye: :madder, tally: Tally { began: elk.size }, next_number: elk.size, elk }
}

fn live_through(edit herd: Herd, age: patch.Age, ticks: Int) {
  var field = lawn(age)
  for tick in 0..ticks {
    for index in 0..grid.spot_count { field.regrow(grid.spot_of(index)) }
    herd.pass_tick(edit field, herd.elk.map(elk => elk.errand.goal), tick % calendar.ticks_per_year)
  }
}

fn mood_of_youngest(buried: [Int]) -> instinct.Mood {
  var herd = herd_of_four()
  var field = drifts_around(herd, buried)
  while not herd.elk[3].forager.is_moving() { herd.pass_tick(edit field, [], 600) }
  herd.elk[3].errand.mood
}

test "cows calve on the first of June if they've fed well, and not otherwise" {
  var fed = Herd(:madder), hungry = Herd(:madder)
  live_through(edit fed, 500, 1441)
  live_through(edit hungry, 5000, 1441)
  expect fed.elk.count(elk => elk.kind() == :calf) == 2
  expect hungry.elk.size == 7
}

test "when the elder dies of old age, the next oldest leads with the route that it knows" {
  var herd = Herd(:madder)
  expect herd.elder()?.memory.route.size == 11
  for _ in 0..3 { herd.pass_winter() }
  expect herd.elder()?.number == 1
  expect herd.elder()?.memory.route.size == 9
}

test "a snowed-in herd can starve, and strangers who know no route then take its place" {
  var herd = Herd(:indigo)
  var field = Meadow(_ => patch.Patch(:turf, patch.deepest_snow))
  for _ in 0..6000 { herd.pass_tick(edit field, [], 0) }
  expect herd.elk.is_empty()
  herd.pass_winter()
  expect herd.elk.map(elk => (elk.number, elk.memory.route.size)) == [(7, 0), (8, 0), (9, 0)]
}

// Stations are four columns apart, so that a drift around one doesn't reach the next.
data Member { years: Years, station: Station, route: [Stopover; 2], is_buried: Bool }
type Years = Int where 1 <= it <= 13
type Station = Int where 0 <= it <= 23

test "the elk that are free go on just as if those that are snowed in weren't there" (
  members: [Member; 4],
  age: patch.Age,
  tick: Tick,
) {
  set_time_limit(4m)
  var whole = Herd { dye: :madder }, field = lawn(age)
  for member in members {
    at = spot(member.station * 4 + 1, 5)
    whole.add(member.years, at, member.route)
    if member.is_buried {
      for next in at.around() { field.add_snow(next, 1000) }
    }
  }

  var free = copy whole, same_field = copy field
  free.elk.retain(elk => not elk.forager.is_snowed_in(field))
  for _ in 0..60 {
    whole.pass_tick(edit field, [], tick)
    free.pass_tick(edit same_field, [], tick)
    for elk in free.elk { expect whole.elk[elk.number] == elk }
  }
}

test "the oldest elk that isn't snowed in leads, or the first of two, or else the elder" {
  herd = herd_of_four()
  cases: List<(List<Int>, Int)> = [
    ([], 0),
    ([0], 1),
    ([0, 1], 2),
    ([0, 1, 2, 3], 0),
    ([0, 1, 2], 3),
    ([1, 2], 0),
  ]

  for (buried, leader) in cases {
    expect herd.leader(drifts_around(herd, buried))?.number == leader
  }
}

test "a herd goes by its leader's own memory" {
  expect mood_of_youngest([0]) == :linger
  expect mood_of_youngest([0, 1]) == :leap
}

test "winter keeps the year's score, and the band begins the next from nothing" {
  var herd = Herd(:madder), field = lawn(1850)
  herd.pass_tick(edit field, [], 0)
  herd.pass_winter()
  expect herd.last_year?.score == 70 and herd.band.score() == 0
}

test "an elk that starves on the year's last tick starved, whatever its age" {
  var herd = Herd { dye: :madder }, field = Meadow(_ => patch.Patch(:turf, patch.deepest_snow))
  for years in [13, 13, 5, 5] { herd.add(years, spot(10, 5)) }
  for place in [0, 2] { herd.elk[place] = with_fat(herd.elk[place], 1) }

  // Once the patch is cropped, no bite of it pays for a tick.
  for _ in 0..100 { _ = field.bite(spot(10, 5)) }
  herd.pass_tick(edit field, [], 3599)
  herd.pass_winter()
  expect herd.last_year
    == HerdYear { score: 0, began: 4, born: 0, starved: 2, died_old: 1, left: 1, mean_fat: 24 }
  expect herd.tally == Tally { began: 3 }
}

test "a year that no elk comes through has no mean fat, and its strangers begin the next" {
  var herd = Herd { dye: :madder }
  herd.add(13, spot(10, 5))
  herd.pass_winter()
  expect herd.last_year
    == HerdYear { score: 0, began: 1, born: 0, starved: 0, died_old: 1, left: 0, mean_fat: none }
  herd.pass_winter()
  expect herd.last_year
    == HerdYear { score: 0, began: 3, born: 0, starved: 0, died_old: 0, left: 3, mean_fat: 24 }
}
