// The whole valley, as it goes from tick to tick and from year to year.
import ./brush { Paint }
import ./calendar { Tick }
import ./grid { Spot }
import ./herd { Dye, Herd }
import ./meadow { Meadow, is_no_younger }
import ./weather

pub type Valley {
  pub readonly meadow: Meadow,
  pub readonly herds: List<Herd>,
  pub readonly year: Int = 1,
  pub readonly tick: Tick = 0,
}

pub fn Valley.new() -> Valley {
  Valley { meadow: weather.winter_meadow(), herds: Dye.all.map(dye => Herd(dye)) }
}

pub fn Valley.herd(self, dye: Dye) -> read Herd { @herds[Int(dye)] }

pub fn Valley.dab(edit self, paint: Paint, center: Spot) {
  claim is_no_younger(@meadow, old @meadow)
  claim identical(@herds, old @herds)

  brush.dab(edit @meadow, paint, center)
}

pub fn Valley.pass_tick(edit self) {
  claim if old @tick + 1 < calendar.ticks_per_year { is_no_younger(@meadow, old @meadow) }

  weather.pass_tick(edit @meadow, @tick, weather.spring_of(@year))
  crowd = @herds.flat_map(herd => herd.elk.map(elk => elk.errand.goal))
  for edit herd in @herds { herd.pass_tick(edit @meadow, crowd, @tick) }
  if @tick + 1 < calendar.ticks_per_year { @tick += 1 } else { @begin_year() }
}

// The old grass has died under the snow, and a new crop takes its place.
fn Valley.begin_year(edit self) {
  (@year, @tick) = (@year + 1, 0)
  @meadow = weather.winter_meadow()
  for edit herd in @herds { herd.pass_winter() }
}
