import ./fixtures { grass, lawn, spot }
import ./memory { Stopover }

const here = spot(20, 5)
const nearby = Stopover { at: spot(27, 3), tick: 900 }
const far_off = Stopover { at: spot(45, 8), tick: 1200 }

// The elk in place 6 keeps to the middle of its herd.
fn errand_at(tick: Tick, field: Meadow, route: [Stopover], leader_at: Spot = here) -> Errand {
  leader = Leader { at: leader_at, memory: Memory(route), home: spot(4, 5) }
  choose_errand(Situation { at: here, place: 6, tick }, leader, field, [])
}

test "on tender grass, an elk lingers and strolls to the best patch beside it" {
  field = Meadow(at => grass(if at == spot(19, 6) { 500 } else { 200 }))
  expect errand_at(600, field, [nearby]) == Errand { mood: :linger, goal: spot(19, 6) }
}

test "it hurries from flowering grass if the way is known, and otherwise only from coarse" {
  expect errand_at(600, lawn(1200), [nearby]) == Errand { mood: :hurry, goal: spot(24, 3) }
  expect errand_at(600, lawn(1200), []).mood == :linger
  expect errand_at(600, lawn(2700), []) == Errand { mood: :hurry, goal: spot(23, 5) }
}

test "it leaps to a distant stopover when the remembered day is near" {
  expect errand_at(1129, lawn(1200), [far_off]).mood == :linger
  expect errand_at(1130, lawn(1100), [far_off]).mood == :linger
  expect errand_at(1130, lawn(1200), [far_off]) == Errand { mood: :leap, goal: far_off.at }
}

test "late snow cuts a leap short" {
  var field = lawn(1200)
  for row in 0..grid.rows { field.add_snow(spot(30, row), 1000) }
  expect errand_at(1200, field, [far_off]) == Errand { mood: :leap, goal: spot(29, 8) }
}

test "a straggler hurries after its leader" {
  expect errand_at(600, lawn(500), [], spot(27, 5)) == Errand { mood: :hurry, goal: spot(27, 5) }
}

test "in September it heads home, whatever it remembers" {
  expect errand_at(2600, lawn(500), [far_off]) == Errand { mood: :descend, goal: spot(6, 5) }
}

test "one that's nearly home in September doesn't run back up to its leader" {
  expect errand_at(2600, lawn(5000), [], spot(90, 5)).mood == :linger
}
