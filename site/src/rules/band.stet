// One herd's band of the woven strip, which records how well it has kept up with the spring.
import ./calendar { Tick }
import ./laws
import ./patch { Age, Patch, Percent }

// A pick is one pass of the shuttle. The rest of the year only gets a few, to part the springs.
const ticks_per_spring_pick = 15
const ticks_per_resting_pick = 240
pub const most_picks = 1000

const fresh_quality = 70

pub type Timing = early | in_step | late | resting

// `freshness` is the mean of what each elk earned, from 0 to 100.
pub data Pick { timing: Timing, freshness: Percent = 0 }

// Only the latest `picks` are kept, but `woven` counts them all.
pub type Band {
  pub readonly picks: List<Pick> = [],
  pub readonly woven: Int = 0,
  this_spring: List<Percent> = [],
}

pub fn Band.new() -> Band { Band {} }

// `underfoot` has the patch that each elk is on.
pub fn Band.pass_tick(edit self, tick: Tick, underfoot: [Patch]) {
  claim laws.band_has_ticked(self, old self, underfoot, tick)

  // The score counts each of the spring's picks, and nothing else.
  claim @this_spring
    == if laws.is_spring_pick(tick) {
      old @this_spring + [laws.earned_on(underfoot)]
    } else {
      old @this_spring
    }

  if tick >= calendar.spring_ends {
    if tick % ticks_per_resting_pick == 0 { @weave(Pick { timing: :resting }) }
  } else if tick % ticks_per_spring_pick == 0 {
    pick = judge(underfoot)
    @this_spring.push(pick.freshness)
    @weave(pick)
  }
}

fn Band.weave(edit self, pick: Pick) {
  if @picks.size == most_picks { _ = @picks.remove(0) }
  @picks.push(pick)
  @woven += 1
}

// The mean freshness of this year's spring so far.
pub fn Band.score(self) -> Int { @this_spring.sum() / max(@this_spring.size, 1) }

pub fn Band.has_been_late_for(self, picks: Size) -> Bool {
  @picks.size >= picks and @picks[@picks.size - picks..].all(pick => pick.timing == :late)
}

pub fn Band.pass_winter(edit self) { @this_spring.clear() }

fn judge(underfoot: [Patch]) -> Pick {
  claim result.freshness == laws.earned_on(underfoot)

  timings = underfoot.map(timing_on)
  commonest = timings.max_by(timing => timings.count(other => other == timing))
    else return Pick { timing: :resting }
  Pick { timing: commonest, freshness: underfoot.sum(freshness_on) / underfoot.size }
}

// A drift earns nothing, however good the grass beneath it.
fn freshness_on(found: Patch) -> Percent {
  if found.is_drift() { 0 } else { patch.quality(found.age) }
}

fn timing_on(found: Patch) -> Timing {
  spec is_fresh = found.snow <= patch.wading_depth and patch.quality(found.age) >= fresh_quality
  claim (result == :in_step) == is_fresh
  claim if not is_fresh {
    result == (if found.age < patch.tender_age { :early } else { :late })
  }

  if freshness_on(found) >= fresh_quality { return :in_step }
  if found.age < patch.tender_age { :early } else { :late }
}

// Whether grass is too old to be in step, even on bare ground.
pub fn is_stale(age: Age) -> Bool {
  age >= patch.tender_age and patch.quality(age) < fresh_quality
}
