// The record of the years that are over.
import ./laws
import ./tally { HerdYear }
import ./valley { Valley }

const most_years = 40

// Each list has the herds in order. A year that wasn't painted has no `alone`.
pub data Entry { year: Int, herds: List<HerdYear>, alone: List<HerdYear>? }

// The newest comes first.
pub type Almanac { pub readonly entries: List<Entry> = [] }

pub fn Almanac.new() -> Almanac { Almanac {} }

pub fn Almanac.add(edit self, take entry: Entry) {
  claim laws.has_new_entry(@entries, old @entries) and identical(@entries[0], entry)

  @entries.insert(0, entry)
  @entries.truncate(most_years)
}

pub fn last_year_in(valley: Valley) -> List<HerdYear> {
  claim laws.is_last_year_in(result, valley)

  valley.herds.map(herd => herd.last_year else panic("no year is over yet"))
}

test "the almanac keeps the latest forty years, newest first" {
  var almanac = Almanac()
  for year in 1..=42 { almanac.add(Entry { year, herds: [], alone: none }) }
  expect almanac.entries.map(entry => entry.year) == List.filled_by(40, k => 42 - k)
}
