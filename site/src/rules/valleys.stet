// The valley that the viewer paints, and beside it the same valley left alone.
import ./almanac { Almanac, Entry, last_year_in }
import ./band { Timing }
import ./brush { Center, Paint }
import ./calendar { Tick }
import ./laws
import ./margin { Margin }
import ./valley { Valley }

// The valley as it would be with no brush, and the tick at which the year's first dab parted them.
pub data LeftAlone { valley: Valley, since: Tick }

// Until a year is painted the two are the same, so one valley stands for both, and `alone` is none.
pub type Valleys {
  pub readonly painted: Valley,
  pub readonly alone: LeftAlone? = none,
  pub readonly almanac: Almanac = Almanac(),
  pub readonly margin: Margin = Margin(),
}
  claim @alone is none
    or @alone is some(other)
      and other.valley.year == @painted.year
      and other.valley.tick == @painted.tick
  claim laws.has_only_had_weather(@alone?.valley else @painted)

pub spec fn Valleys.left_alone(self) -> Valley { @alone?.valley else @painted }

pub fn Valleys.new() -> Valleys { Valleys { painted: Valley() } }

pub fn Valleys.dab(edit self, paint: Paint, center: Center) {
  claim identical(@painted, (old @painted).after_dab(paint, center))
  claim laws.is_only_painted(@painted, old @painted)
  claim laws.is_spared_by_brush(self, old self)
  claim @alone?.since == (old @alone?.since else @painted.tick)

  if @alone is none {
    @alone = LeftAlone { valley: @painted, since: @painted.tick }
  }

  @painted.dab(paint, center)
  @margin.note_dab(paint)
}

// Until the year is painted, there's nothing to wipe off.
pub fn Valleys.wipe(edit self, center: Center) {
  claim laws.is_only_painted(@painted, old @painted)
  claim laws.is_spared_by_brush(self, old self)
  claim laws.is_wiped_to_the_weather(@painted, old @painted, center)

  // It leaves no stitch, and the year is painted or not, as it was.
  claim identical(@margin, old @margin) and identical(@alone, old @alone)
  claim if @alone is none { identical(self, old self) }

  if @alone is some(alone) { @painted.wipe(alone.valley.meadow, center) }
}

// It's for the claim below, which can't edit.
fn Valleys.after_wipe(self, center: Center) -> Valleys {
  var next = self
  next.wipe(center)
  next
}

pub proof fn second_wipe_changes_nothing(valleys: Valleys, center: Center) {
  claim identical(valleys.after_wipe(center).after_wipe(center), valleys.after_wipe(center))
}

pub fn Valleys.pass_tick(edit self) {
  // The painted valley goes just as it would with no other beside it.
  claim identical(@painted, (old @painted).after_tick())
  claim laws.valley_has_ticked(@painted, old @painted)
  claim laws.left_alone_has_ticked(self, old self)
  claim @alone?.since == if laws.is_last_tick(old @painted.tick) { none } else { old @alone?.since }

  (year, tick, woven) = (@painted.year, @painted.tick, @woven())
  @painted.pass_tick()
  if edit @alone is some(alone) { alone.valley.pass_tick() }
  if @woven() > woven { @margin.note_pick(year, tick, @latest_threads()) }
  if @painted.tick == 0 { @close_year() }
}

// Every band is woven on the same ticks, even if its herd is gone.
fn Valleys.woven(self) -> Int { @painted.herd(:madder).band.woven }

fn Valleys.latest_threads(self) -> List<Timing> {
  alone = @alone else return []
  alone.valley.herds.map(herd => herd.band.picks[herd.band.picks.size - 1].timing)
}

fn Valleys.close_year(edit self) {
  proved require laws.has_only_had_weather(@painted)

  @almanac.add(Entry {
    year: @painted.year - 1,
    herds: last_year_in(@painted),
    alone: @alone.map(other => last_year_in(other.valley)),
  })

  @alone = none
}
