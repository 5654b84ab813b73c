// Where an elk goes once it has decided to leave a patch. That depends on the grass that it has
// just tasted, and on the route that its herd's leader remembers.
import ./calendar { Tick }
import ./forager { Pace, Step }
import ./grid { Spot, nearest_spot }
import ./laws
import ./meadow { Meadow }
import ./memory { Memory, Stopover }
import ./patch
import ./trail

pub table Mood | pace: Pace | label: Str {
  linger       | :walk      | "Lingering"
  hurry        | :trot      | "Hurrying"
  leap         | :bound     | "Leaping ahead"
  descend      | :trot      | "Heading home"
}

// Distances are in patches.
const shortest_leap = 9
const straying_distance = 5
const homeward_stage = 14

// A herd sets out this many ticks before a remembered stopover should be at its best.
const head_start = 70

pub data Errand { mood: Mood, goal: Spot }

// What a herd's leader shows the others.
pub data Leader { at: Spot, memory: Memory, home: Spot }

// `place` is the elk's number, which gives it a position of its own in the herd.
pub data Situation { at: Spot, place: Int, tick: Tick }

// From September on, an elk only strolls, or makes for a place that's no higher than where it is.
pub spec fn suits_the_fall(errand: Errand, from: Spot) -> Bool {
  errand.mood == :linger or errand.mood == :descend and errand.goal.column <= from.column
}

pub fn choose_errand(elk: Situation, leader: Leader, meadow: Meadow, crowd: [Spot]) -> Errand {
  claim if elk.tick >= laws.september_1 { suits_the_fall(result, elk.at) }

  for urge in [
    go_home(elk, leader),
    leap(elk, leader, meadow),
    rejoin(elk, leader),
    hurry(elk, leader, meadow),
  ] {
    errand = urge else continue
    way = trail.find(meadow, elk.at, errand.goal) else continue

    // One that's below its herd mustn't take the way home uphill to meet it.
    if errand.mood == :descend and way.end.column > elk.at.column { continue }
    if way.end.steps_to(elk.at) > 1 { return Errand { ..errand, goal: way.end } }
  }

  linger(elk, leader, meadow, crowd)
}

pub fn Errand.is_out_of_season(self, tick: Tick) -> Bool {
  tick >= calendar.autumn_begins and @mood is :hurry | :leap
}

// The way is found afresh at each step, since snow may have fallen on it.
pub fn Errand.next_step(self, from: Spot, meadow: Meadow) -> Step {
  way = trail.find(meadow, from, @goal) else return Step { toward: @goal }
  Step { toward: way.first_step, pace: @mood.pace, stops: way.first_step == way.end }
}

fn go_home(elk: Situation, leader: Leader) -> Errand? {
  if elk.tick < calendar.autumn_begins { return none }
  if elk.at.column <= leader.home.column + straying_distance { return none }
  column = max(leader.at.column - homeward_stage, leader.home.column)
  Errand { mood: :descend, goal: elk.place_near(nearest_spot(column, leader.home.row)) }
}

// The stopover that a leap would make for, though snow may stop it short.
pub fn stopover_in_mind(memory: Memory, tick: Tick) -> Stopover? {
  memory.stopover_due(tick + head_start)
}

// No memory tempts an elk away from grass that has yet to flower.
fn leap(elk: Situation, leader: Leader, meadow: Meadow) -> Errand? {
  if elk.tick >= calendar.spring_ends or meadow.at(elk.at).age <= patch.flowering_age {
    return none
  }

  stopover = try stopover_in_mind(leader.memory, elk.tick)
  if stopover.at.column < elk.at.column + shortest_leap { return none }
  Errand { mood: :leap, goal: elk.place_near(stopover.at) }
}

fn rejoin(elk: Situation, leader: Leader) -> Errand? {
  if elk.at.steps_to(leader.at) <= straying_distance { return none }

  // One that's out in front waits for the others to come up.
  if elk.tick < calendar.spring_ends and elk.at.column > leader.at.column { return none }
  if elk.tick >= calendar.autumn_begins { return none }
  Errand { mood: :hurry, goal: elk.place_near(leader.at) }
}

// Where the way is known, an elk moves on as soon as the grass flowers. It's slow to set out into
// strange country, and waits until the grass is coarse.
fn hurry(elk: Situation, leader: Leader, meadow: Meadow) -> Errand? {
  if elk.tick >= calendar.spring_ends or elk.at.column > leader.at.column + 2 { return none }
  tasted = meadow.at(elk.at).age
  (too_old, columns, row) = match leader.memory.next_stopover(elk.at.column) {
    some(stopover) => (patch.flowering_age, 4, stopover.at.row)
    none => (patch.coarse_age, 3, leader.home.row)
  }

  if tasted <= too_old { return none }
  lane = elk.place_near(nearest_spot(0, row)).row
  Errand { mood: :hurry, goal: nearest_spot(elk.at.column + columns, lane) }
}

// A stroll to the best of the next patches, keeping near the leader and out of the others' way.
fn linger(elk: Situation, leader: Leader, meadow: Meadow, crowd: [Spot]) -> Errand {
  open = elk.at.around().filter(next => next != elk.at and meadow.at(next).is_passable())
  best = open.max_by(next => {
    jostling = crowd.count(taken => taken.column == next.column and taken.steps_to(next) <= 1)
    meadow.at(next).next_bite() * 3 / (3 + jostling) - reluctance(next, elk.tick, leader)
  })

  Errand { mood: :linger, goal: best else elk.at }
}

// How much better a patch's grass has to be, to make up for where it lies.
fn reluctance(spot: Spot, tick: Tick, leader: Leader) -> Int {
  loneliness = max(spot.steps_to(leader.at) - 2, 0) * 900
  off_course = (spot.row - leader.home.row).abs() * 120
  from_home = if tick < calendar.autumn_begins {
    0
  } else {
    (spot.column - leader.home.column).abs()
  }

  loneliness + off_course + from_home * 100
}

fn Situation.place_near(self, center: Spot) -> Spot {
  nearest_spot(center.column + @place / 4 % 3 - 1, center.row + @place % 4 - 2)
}
