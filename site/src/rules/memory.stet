// What an elk knows of the route: where it found fresh grass in earlier springs, and when.
import ./calendar { Tick }
import ./grid { Spot }
import ./patch { Percent }

// An elk remembers one stopover at most in each stretch of the valley.
const stretch_columns = 8

const memorable_quality = 70
const lessons_per_year = 2

pub data Stopover { at: Spot, tick: Tick, quality: Percent = 100 }

// `route` is from earlier years, and runs uphill. This year's `finds` only join it in winter.
pub type Memory { pub readonly route: List<Stopover>, finds: Map<Int, Stopover> = Map() }

pub fn Memory.new(route: [Stopover]) -> Memory {
  Memory { route: route.sorted_by(stopover => stopover.at.column) }
}

fn Stopover.stretch(self) -> Int { @at.column / stretch_columns }

pub fn Memory.notice(edit self, find: Stopover) {
  best_so_far = @finds.get(find.stretch())?.quality else 0
  if find.quality >= memorable_quality and find.quality > best_so_far {
    @finds[find.stretch()] = find
  }
}

// Known stopovers take on this year's places and dates, so one odd spring can mislead an elk in the
// next. Of the new ones, it only keeps the best few, so a whole route takes years to learn.
pub fn Memory.pass_winter(edit self) {
  for edit stopover in @route {
    if @finds.swap_remove(stopover.stretch()) is some(find) { stopover = find }
  }

  var lessons = @finds.values().sorted_by(find => (-find.quality, find.tick))
  lessons.truncate(lessons_per_year)
  self = Memory(@route + lessons)
}

// The next stopover above a column, if it's near enough that the elk knows the way there.
pub fn Memory.next_stopover(self, column: Int) -> Stopover? {
  @route.first_where(stopover => column < stopover.at.column <= column + stretch_columns + 3)
}

// The highest stopover that should be at its best by this tick.
pub fn Memory.stopover_due(self, tick: Int) -> Stopover? {
  @route.last_where(stopover => stopover.tick <= tick)
}
