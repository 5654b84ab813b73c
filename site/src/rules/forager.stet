// When an elk stays and when it leaves. Its instincts propose where to go and how fast, but only
// this module can move it or feed it, so they can't break its rules.
import ./body { Body, FineEnergy }
import ./grid { Spot }
import ./laws
import ./meadow { Meadow, is_no_younger }

// How many ticks it takes to cross a patch, and the energy that each of them costs.
pub table Pace | ticks: Size | effort: Size {
  walk         | 10          | 300
  trot         | 5           | 1200
  bound        | 3           | 2600
}

// The claims have their own copy of the costs, so that a slip in the table can't change both.
pub spec fn effort_at(pace: Pace) -> Int {
  match pace {
    :walk => 300
    :trot => 1200
    :bound => 2600
  }
}

// Moving is never free, and a faster pace costs more for each patch, and not just for each tick.
pub proof fn haste_costs_more(slower: Pace, faster: Pace) {
  claim faster.ticks > 0 and faster.effort > 0
  claim if faster.ticks < slower.ticks {
    faster.ticks * faster.effort > slower.ticks * slower.effort
  }
}

// With `stops`, the elk puts its head down in the next patch. Otherwise it goes by without eating.
pub data Step { toward: Spot, pace: Pace = :walk, stops: Bool = true }

// It counts as being `at` a patch from the moment that it sets out, and gets there in `ticks_left`.
pub type Forager {
  pub readonly body: Body,
  pub readonly at: Spot,
  pub readonly came_from: Spot,
  pub readonly pace: Pace = :walk,
  pub readonly ticks_left: Size = 0,
  pub readonly stops: Bool = true,
}

pub fn Forager.new(at: Spot, take body: Body) -> Forager { Forager { body, at, came_from: at } }

pub fn Forager.is_moving(self) -> Bool {
  claim result == (@ticks_left != 0)

  @ticks_left > 0
}

// Whether it will be standing in its patch during the coming tick.
pub fn Forager.arrives(self) -> Bool { @ticks_left <= 1 }

pub spec fn has_way_on(meadow: Meadow, from: Spot) -> Bool {
  any next: Spot { from.steps_to(next) == 1 and meadow.at(next).is_passable() }
}

pub fn Forager.is_snowed_in(self, meadow: Meadow) -> Bool {
  claim result == (@ticks_left == 0 and not has_way_on(meadow, @at))

  not @is_moving() and way_on(meadow, @at, @at) is none
}

// `choose` is only asked for a step when the elk wants to leave.
pub fn Forager.pass_tick(edit self, edit meadow: Meadow, choose: fn(Meadow) -> Step) {
  claim laws.keeps_leaving_rule(self, old self, old meadow)
  claim laws.keeps_pace(self, old self)
  claim laws.keeps_accounts(self, old self, old meadow)
  claim identical(meadow, laws.grazed_by(old meadow, old self))
  claim is_no_younger(meadow, old meadow)

  // It never stays where it gets nothing if it could leave, and never keeps its fat without eating.
  spec can_leave = old @arrives() and has_way_on(old meadow, old @at)
  claim if @body.intake == 0 and can_leave { @at != old @at }
  claim if @body.intake == 0 { @body.fat < old @body.fat }

  // One that's kept from leaving still wants to, so it will go unless its next meal is better.
  claim if FineEnergy(@body.intake) < old @body.average and not @is_moving() {
    FineEnergy(@body.intake) < @body.average
  }

  @ticks_left = max(@ticks_left - 1, 0)
  intake = if not @is_moving() and @stops { meadow.bite(@at) } else { 0 }
  if not @is_moving() and FineEnergy(intake) < @body.average { @set_out(meadow, choose(meadow)) }
  @body.pass_tick(intake, @effort())
}

pub fn Forager.effort(self) -> Size {
  claim result == (if @ticks_left == 0 { 0 } else { effort_at(@pace) })

  if @is_moving() { @pace.effort } else { 0 }
}

fn Forager.set_out(edit self, meadow: Meadow, step: Step) {
  if way_on(meadow, @at, step.toward) is some(next) {
    (@came_from, @at) = (@at, next)
    (@pace, @ticks_left, @stops) = (step.pace, step.pace.ticks, step.stops)
  } else {
    @stops = true
  }
}

// The passable neighbor that's nearest to `wanted`.
fn way_on(meadow: Meadow, from: Spot, wanted: Spot) -> Spot? {
  claim (result is not none) == has_way_on(meadow, from)
  claim if result is some(next) { from.steps_to(next) == 1 and meadow.at(next).is_passable() }

  open = from.around().filter(next => next != from and meadow.at(next).is_passable())
  open.min_by(next => (next.column - wanted.column).abs() + (next.row - wanted.row).abs())
}
