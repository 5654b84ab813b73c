// One elk, from calf to elder.
import ./body { Body }
import ./calendar { Tick }
import ./forager { Forager }
import ./grid { Spot }
import ./instinct { Errand, Leader, Situation }
import ./laws
import ./meadow { Meadow, is_no_younger }
import ./memory { Memory, Stopover }
import ./patch

pub type Kind = cow | bull | calf

// `number` counts up within a herd, and is never used twice.
pub type Elk {
  pub readonly number: Int,
  pub readonly years: Int,
  pub readonly forager: Forager,
  pub readonly memory: Memory,
  pub readonly errand: Errand,
}

pub fn Elk.new(number: Int, years: Int, at: Spot, route: [Stopover] = []) -> Elk {
  Elk {
    number,
    years,
    forager: Forager(at, Body(if years == 0 { 12 } else { 24 })),
    memory: Memory(route),
    errand: Errand { mood: :linger, goal: at },
  }
}

pub fn Elk.kind(self) -> Kind {
  if @years == 0 { :calf } else if @number % 3 == 2 { :bull } else { :cow }
}

pub fn Elk.pass_tick(edit self, edit meadow: Meadow, leader: Leader, crowd: [Spot], tick: Tick) {
  claim laws.elk_has_ticked(self, old self, old meadow)
  claim identical(meadow, laws.grazed_by(old meadow, old @forager))
  claim is_no_younger(meadow, old meadow)

  // The only errand that it carries on with in the fall is the way home.
  claim if tick >= laws.september_1 and @forager.at != old @forager.at {
    instinct.suits_the_fall(@errand, old @forager.at)
      or @errand == old @errand and @errand.mood is :linger | :descend
  }

  situation = Situation { at: @forager.at, place: @number, tick }
  is_errand_over = @forager.stops or @errand.is_out_of_season(tick)
  var errand = @errand
  @forager.pass_tick(edit meadow, grazed => {
    if is_errand_over {
      errand = instinct.choose_errand(situation, leader, grazed, crowd)
    }

    errand.next_step(situation.at, grazed)
  })

  @errand = errand

  if @forager.body.intake > 0 {
    quality = patch.quality(meadow.at(situation.at).age)
    @memory.notice(Stopover { at: situation.at, tick, quality })
  }
}

pub fn Elk.pass_winter(edit self) {
  claim laws.is_a_year_older(self, old self)

  @years += 1
  @memory.pass_winter()
}
