// One herd's band of the woven strip, which records how well it has kept up with the spring.
import ./calendar { Tick }
import ./patch { Age, Patch, Percent }

// A pick is one pass of the shuttle. The rest of the year only gets a few, to part the springs.
const ticks_per_spring_pick = 15
const ticks_per_resting_pick = 240
pub const most_picks = 1000

const fresh_quality = 70

pub type Timing = early | in_step | late | resting

// `freshness` is the mean of what each elk earned, from 0 to 100.
pub data Pick { timing: Timing, freshness: Percent = 0 }

// Only the latest `picks` are kept, but `woven` counts them all.
pub type Band {
  pub readonly picks: List<Pick> = [],
  pub readonly woven: Int = 0,
  pub readonly last_spring: Int? = none,
  this_spring: List<Percent> = [],
}

pub fn Band.new() -> Band { Band {} }

// `underfoot` has the patch that each elk is on.
pub fn Band.pass_tick(edit self, tick: Tick, underfoot: [Patch]) {
  // The score only counts what's woven.
  claim @this_spring == old @this_spring
    or @picks.last() is some(pick) and @this_spring == old @this_spring + [pick.freshness]
  claim if underfoot.all(found => found.snow > patch.wading_depth) { @score() <= old @score() }

  // In spring, every fifteenth tick is woven and scored with all that was earned, and no more.
  spec clear = underfoot.filter(found => found.snow <= patch.wading_depth)
  spec earned = clear.sum(found => patch.quality(found.age)) / max(underfoot.size, 1)
  claim if tick < 2400 and tick % 15 == 0 {
    @woven == old @woven + 1
      and @picks.last()?.freshness == earned
      and @this_spring == old @this_spring + [earned]
  } else {
    @this_spring == old @this_spring
  }

  claim if @woven > old @woven and @picks.last() is some(pick) {
    pick.freshness * underfoot.size <= clear.sum(found => patch.quality(found.age))
      and (pick.timing != :in_step or not clear.is_empty())
  }

  if tick >= calendar.spring_ends {
    if tick % ticks_per_resting_pick == 0 { @weave(Pick { timing: :resting }) }
  } else if tick % ticks_per_spring_pick == 0 {
    pick = judge(underfoot)
    @this_spring.push(pick.freshness)
    @weave(pick)
  }
}

fn Band.weave(edit self, pick: Pick) {
  if @picks.size == most_picks { _ = @picks.remove(0) }
  @picks.push(pick)
  @woven += 1
}

// The mean freshness of this year's spring so far.
pub fn Band.score(self) -> Int { @this_spring.sum() / max(@this_spring.size, 1) }

pub fn Band.has_been_late_for(self, picks: Size) -> Bool {
  @picks.size >= picks and @picks[@picks.size - picks..].all(pick => pick.timing == :late)
}

pub fn Band.pass_winter(edit self) {
  @last_spring = @score()
  @this_spring.clear()
}

fn judge(underfoot: [Patch]) -> Pick {
  spec within_reach = underfoot.filter(found => found.snow <= patch.wading_depth)
  claim result.freshness
    == within_reach.sum(found => patch.quality(found.age)) / max(underfoot.size, 1)

  timings = underfoot.map(timing_on)
  commonest = timings.max_by(timing => timings.count(other => other == timing))
    else return Pick { timing: :resting }
  Pick { timing: commonest, freshness: underfoot.sum(freshness_on) / underfoot.size }
}

// A drift earns nothing, however good the grass beneath it.
fn freshness_on(found: Patch) -> Percent {
  if found.is_drift() { 0 } else { patch.quality(found.age) }
}

fn timing_on(found: Patch) -> Timing {
  spec is_fresh = found.snow <= patch.wading_depth and patch.quality(found.age) >= fresh_quality
  claim (result == :in_step) == is_fresh
  claim if not is_fresh {
    result == (if found.age < patch.tender_age { :early } else { :late })
  }

  if freshness_on(found) >= fresh_quality { return :in_step }
  if found.age < patch.tender_age { :early } else { :late }
}

// Whether grass is too old to be in step, even on bare ground.
pub fn is_stale(age: Age) -> Bool {
  age >= patch.tender_age and patch.quality(age) < fresh_quality
}
