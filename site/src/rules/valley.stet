// The whole valley, as it goes from tick to tick and from year to year.
import ./brush { Center, Paint }
import ./calendar { Tick }
import ./grid { Spot }
import ./herd { Dye, Herd }
import ./laws
import ./meadow { Meadow }
import ./weather

pub type Valley {
  pub readonly meadow: Meadow,
  pub readonly herds: List<Herd>,
  pub readonly year: Int = 1,
  pub readonly tick: Tick = 0,
}
  claim @year >= 1
  claim @herds.size == 3 and every place, herd in @herds { Int(herd.dye) == place }

pub fn Valley.new() -> Valley {
  Valley { meadow: weather.winter_meadow(), herds: Dye.all.map(dye => Herd(dye)) }
}

pub fn Valley.herd(self, dye: Dye) -> read Herd {
  claim result.dye == dye

  @herds[Int(dye)]
}

pub fn Valley.dab(edit self, paint: Paint, center: Center) {
  claim laws.is_only_painted(self, old self)

  brush.dab(edit @meadow, paint, center)
}

pub fn Valley.wipe(edit self, unpainted: Meadow, center: Center) {
  claim laws.is_only_painted(self, old self)
  claim if weather.is_left_to_itself(unpainted, weather.spring_of(@year), @tick) {
    laws.is_wiped_to_the_weather(self, old self, center)
  }

  brush.wipe(edit @meadow, unpainted, center)
}

// The meadow as the first elk will find it in the coming tick. It's for claims, which can't edit.
pub fn Valley.after_weather(self) -> Meadow {
  claim never panics

  var pasture = @meadow
  weather.pass_tick(edit pasture, @tick, weather.spring_of(@year))
  pasture
}

// These two are for claims as well, and say what a valley does when it's by itself.
pub fn Valley.after_dab(self, paint: Paint, center: Center) -> Valley {
  var next = self
  next.dab(paint, center)
  next
}

pub fn Valley.after_tick(self) -> Valley {
  var next = self
  next.pass_tick()
  next
}

pub fn Valley.pass_tick(edit self) {
  claim laws.valley_has_ticked(self, old self)
  claim if laws.is_last_tick(old @tick) or laws.has_only_had_weather(old self) {
    laws.has_only_had_weather(self)
  }

  // The meadow loses just the bites that were eaten, until it's replaced by a crop yet to sprout.
  claim if laws.is_last_tick(old @tick) {
    every found in @meadow.patches { found.age == 0 }
  } else {
    identical(@meadow, laws.grazed_by_herds((old self).after_weather(), old @herds))
  }

  weather.pass_tick(edit @meadow, @tick, weather.spring_of(@year))
  crowd = @herds.flat_map(herd => herd.elk.map(elk => elk.errand.goal))
  take_turns(edit @herds, edit @meadow, crowd, @tick)
  if @tick + 1 < calendar.ticks_per_year { @tick += 1 } else { @begin_year() }
}

fn take_turns(edit herds: List<Herd>, edit meadow: Meadow, crowd: [Spot], tick: Tick) {
  // These repeat part of what Valley.pass_tick claims, which can't be proved without them.
  claim herds.size == old herds.size and every place, was in old herds {
    found = laws.grazed_by_herds(old meadow, (old herds)[..place])
    laws.herd_has_ticked(herds[place], was, found, tick)
  }

  claim identical(meadow, laws.grazed_by_herds(old meadow, old herds))

  for place, edit herd in herds {
    invariant identical(meadow, laws.grazed_by_herds(old meadow, (old herds)[..place]))

    herd.pass_tick(edit meadow, crowd, tick)
  }
}

// The old grass has died under the snow, and a new crop takes its place.
fn Valley.begin_year(edit self) {
  (@year, @tick) = (@year + 1, 0)
  @meadow = weather.winter_meadow()
  for edit herd in @herds { herd.pass_winter() }
}
