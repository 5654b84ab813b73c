// The margin of the woven strip, which has a mark for each pick that the bands keep.
import ./band { Timing, most_picks }
import ./brush { Paint }
import ./calendar { Tick }

// Which brushes have landed since the pick before.
pub data Stitches { sunshine: Bool = false, snow: Bool = false }

// `threads` has the wool that each left-alone herd earned, if the year had been painted by then.
pub data Mark { year: Int, tick: Tick, stitches: Stitches, threads: List<Timing> }

pub type Margin { pub readonly marks: List<Mark> = [], landed: Stitches = Stitches {} }

pub fn Margin.new() -> Margin { Margin {} }

pub fn Margin.note_dab(edit self, paint: Paint) {
  match paint {
    :sunshine => @landed.sunshine = true
    :snow => @landed.snow = true
  }
}

pub fn Margin.note_pick(edit self, year: Int, tick: Tick, take threads: List<Timing>) {
  if @marks.size == most_picks { _ = @marks.remove(0) }
  @marks.push(Mark { year, tick, stitches: replace(edit @landed, Stitches {}), threads })
}
