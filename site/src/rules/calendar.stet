// The valley's year, which begins in March. It dwells on spring and hurries through winter.

pub const ticks_per_year = 3600

pub type Tick = Int where 0 <= it < ticks_per_year

pub table Month | title: Str  | first_tick: Int | ticks: Int | days: Int {
  march         | "March"     | 0               | 360        | 31
  april         | "April"     | 360             | 540        | 30
  may           | "May"       | 900             | 540        | 31
  june          | "June"      | 1440            | 540        | 30
  july          | "July"      | 1980            | 420        | 31
  august        | "August"    | 2400            | 160        | 31
  september     | "September" | 2560            | 240        | 30
  october       | "October"   | 2800            | 280        | 31
  november      | "November"  | 3080            | 260        | 30
  december      | "December"  | 3340            | 120        | 31
  january       | "January"   | 3460            | 70         | 31
  february      | "February"  | 3530            | 70         | 28
}

// The herds follow the spring from March to July, and start for home in September.
pub const spring_ends = Month.august.first_tick
pub const autumn_begins = Month.september.first_tick

// Such as "May 12".
pub fn date(tick: Tick) -> Text {
  month = Month.all.last_where(month => month.first_tick <= tick) else panic("March begins at 0")
  "{month.title} {1 + (tick - month.first_tick) * month.days / month.ticks}"
}

expect [0, 359, 360, 1170, 3599].map(tick => date(tick))
  == ["March 1", "March 31", "April 1", "May 16", "February 28"]

test "each month begins where the last one ended, and together they fill the year" {
  var tick = 0
  for month in Month.all {
    expect month.first_tick == tick
    tick += month.ticks
  }

  expect tick == ticks_per_year
}
