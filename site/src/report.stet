// What the page says about the world, in words and numbers.
import ./field_notes { FieldNotes }
import ./rules/calendar
import ./rules/grid
import ./rules/herd { Dye, Herd, mean_fat }
import ./rules/laws
import ./rules/meadow { Meadow }
import ./rules/terrain
import ./rules/valleys { Valleys }
import ./rules/weather
import ./world { World }

pub data Report {
  date: Text = "",
  year: Int = 1,
  spring: Text = "",
  place: Text = "",
  center: F32 = 0,
  column: Int = 0,
  herds: List<HerdReport> = [],
  notes: FieldNotes? = none,
}

spec fn is_all_snowed_in(herd: Herd, meadow: Meadow) -> Bool {
  not herd.elk.is_empty() and every elk in herd.elk { laws.is_snowed_in(elk, meadow) }
}

pub fn Report.of(world: World) -> Report {
  spec painted = world.valleys.painted
  claim every place, herd in painted.herds {
    (result.herds[place].doing == "Snowed in") == is_all_snowed_in(herd, painted.meadow)
  }

  // Otherwise a label gives the leader's mood.
  claim every place, herd in painted.herds {
    herd.elk.is_empty() or is_all_snowed_in(herd, painted.meadow) or any leader in herd.elk {
      laws.leads(leader, herd.elk, painted.meadow)
        and result.herds[place].doing == leader.errand.mood.label
    }
  }

  claim every place, herd in painted.herds {
    shown = result.herds[place].mean_fat
    if herd.elk.is_empty() { shown == 0 } else { laws.is_nearest_mean_fat(shown, herd.elk) }
  }

  valley = world.valleys.painted
  column = world.reel.target.round().to_int_clamped(0, grid.columns - 1)
  Report {
    date: calendar.date(valley.tick),
    year: valley.year,
    spring: weather.spring_of(valley.year).title,
    place: terrain.place_name(column),
    center: world.reel.center,
    column,
    notes: world.field_notes(),
    herds: valley.herds.map(herd => {
      is_followed = world.reel.is_following and world.reel.herd == herd.dye
      HerdReport.of(world.valleys, herd.dye, is_followed)
    }),
  }
}

// `mean_fat` is in kilograms.
pub data HerdReport {
  dye: Dye,
  doing: Text,
  size: Int,
  mean_fat: Int,
  score: Int,
  last_score: Int?,
  is_followed: Bool,
  left_alone: Text?,
}

fn HerdReport.of(valleys: Valleys, dye: Dye, is_followed: Bool) -> HerdReport {
  herd = valleys.painted.herd(dye)
  HerdReport {
    dye,
    doing: doing(herd, valleys.painted.meadow),
    size: herd.elk.size,
    mean_fat: mean_fat(herd.elk) else 0,
    score: herd.band.score(),
    last_score: herd.last_year?.score,
    is_followed,
    left_alone: comparison(valleys, dye),
  }
}

// It's none until the year is painted.
fn comparison(valleys: Valleys, dye: Dye) -> Text? {
  alone = (try valleys.alone).valley.herd(dye).band.score()
  gain = valleys.painted.herd(dye).band.score() - alone
  change = if gain > 0 { "+{gain}" } else if gain < 0 { "−{-gain}" } else { "same" }
  "left alone {alone}% ({change})"
}

fn doing(herd: Herd, meadow: Meadow) -> Str {
  leader = herd.leader(meadow) else return "Gone"
  if leader.forager.is_snowed_in(meadow) { return "Snowed in" }
  leader.errand.mood.label
}
