// Meadows, herds and valleys for other tests to use. The few builders that need a type's private
// fields, such as `herd_of` and `with_meadow`, are at the top of that type's own tests.
import ./brush { Center, Paint }
import ./calendar { Tick }
import ./elk { Elk, with_fat }
import ./grid { Spot }
import ./herd { Herd, herd_of }
import ./meadow { Meadow }
import ./memory { Stopover }
import ./patch { Age, Patch, Snow }
import ./valley { Valley }
import ./valleys { Valleys }

pub fn spot(column: grid.Column, row: grid.Row) -> Spot { Spot { column, row } }

pub fn spots_in(first: grid.Column, last: grid.Column) -> List<Spot> {
  List
    .filled_by(grid.spot_count, index => grid.spot_of(index))
    .filter(found => first <= found.column <= last)
}

pub fn over(at: Spot) -> Center { Center { column: at.column, row: at.row } }

pub fn grass(age: Age, snow: Snow = 0) -> Patch {
  var found = Patch(:turf, 0)
  found.warm(age)
  found.add_snow(snow)
  found
}

// Bare turf from end to end, with grass that's all of one age.
pub fn lawn(age: Age) -> Meadow { Meadow(_ => grass(age)) }

// Flowering grass, with a drift around each of these elk.
pub fn drifts_around(herd: Herd, numbers: [Int]) -> Meadow {
  var field = lawn(1200)
  for number in numbers {
    for next in herd.elk[number].forager.at.around() { field.add_snow(next, 1000) }
  }

  field
}

// Elk aged 11, 8, 8 and 3, at columns 10, 20, 30 and 40. Only the third remembers a stopover.
pub fn herd_of_four() -> Herd {
  herd_of([
    Elk(0, 11, spot(10, 5)),
    Elk(1, 8, spot(20, 5)),
    Elk(2, 8, spot(30, 5), route: [Stopover { at: spot(70, 5), tick: 600 }]),
    Elk(3, 3, spot(40, 5)),
  ])
}

pub fn herd_with_fat(fats: [Int; 4]) -> Herd {
  herd_of(herd_of_four().elk.map(elk => with_fat(elk, fats[elk.number])))
}

// The oldest comes first. Each has a row of its own, well clear of a drift around any other.
pub fn herd_in_columns(columns: [grid.Column; 4]) -> Herd {
  herd_of(List.filled_by(4, place => Elk(place, 9 - place, spot(columns[place], 1 + place * 3))))
}

// April 12 of the first year, when the page opens.
pub fn opening_day() -> Valleys {
  var valleys = Valleys()
  pass_until(edit valleys, 1, 560)
  valleys
}

pub fn pass_until(edit valleys: Valleys, year: Int, tick: Tick) {
  while (valleys.painted.year, valleys.painted.tick) < (year, tick) { valleys.pass_tick() }
}

pub fn scores(valley: Valley) -> List<Int> { valley.herds.map(herd => herd.band.score()) }

pub fn dab_often(edit valleys: Valleys, dabs: Int, paint: Paint, center: Spot) {
  for _ in 0..dabs { valleys.dab(paint, over(center)) }
}

// One dab on each patch of these columns.
pub fn dab_all_over(edit valleys: Valleys, paint: Paint, first: grid.Column, last: grid.Column) {
  for center in spots_in(first, last) { valleys.dab(paint, over(center)) }
}

// Brushes the deepest of drifts right across the valley, where Madder is on the opening day.
pub fn bury_madder(edit valleys: Valleys) {
  while spots_in(16, 22).any(at => valleys.painted.meadow.at(at).snow < patch.deepest_snow) {
    dab_all_over(edit valleys, :snow, 17, 21)
  }
}

// Dabs late snow on a patch until there's this much all round it.
pub fn snow_in(edit valleys: Valleys, center: Spot, depth: Snow) {
  while center.around().any(next => valleys.painted.meadow.at(next).snow < depth) {
    valleys.dab(:snow, over(center))
  }
}

// The wall is ten dabs of late snow on each patch of column 30, every 184 ticks from 560 to August.
pub fn paint_wall_until(edit valleys: Valleys, end: Tick) {
  for tick in valleys.painted.tick..end {
    if 560 <= tick < 2400 and (tick - 560) % 184 == 0 {
      for center in spots_in(30, 30) { dab_often(edit valleys, 10, :snow, center) }
    }

    valleys.pass_tick()
  }
}

// From the opening day to August, sunshine climbs a column every 23 ticks.
pub fn shine_uphill(edit valleys: Valleys) {
  for column in 12..=91 {
    for row in [1, 5] { dab_often(edit valleys, 30, :sunshine, spot(column, row)) }
    pass_until(edit valleys, 1, 560 + (column - 11) * 23)
  }
}
