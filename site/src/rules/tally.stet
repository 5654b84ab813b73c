// The count of a herd's elk through a year, and what's written down of it when the year is over.

// Strangers are among those that began the year.
pub data Tally { began: Int = 0, born: Int = 0, starved: Int = 0 }

// Those `left` have come through the winter. `mean_fat` is theirs, in kilograms, if there are any.
pub data HerdYear {
  score: Int,
  began: Int,
  born: Int,
  starved: Int,
  died_old: Int,
  left: Int,
  mean_fat: Int?,
} where began + born - starved - died_old == left
