// An elk's energy: what it has eaten and spent, and the fat that's left over.
import ./patch { Intake }

pub const energy_per_kilogram = 200_000

// About this many ticks count as recent. Time spent walking counts too, with nothing eaten.
const recent_ticks = 32

// It never reaches 0, so eating nothing is always worse than usual.
pub type Average = Int where 1 <= it <= 10_000

// `eaten` and `spent` are lifetime totals, and `intake` is what was eaten in the latest tick.
pub type Body {
  pub readonly starting_fat: Int,
  pub readonly fat: Int,
  pub readonly eaten: Int = 0,
  pub readonly spent: Int = 0,
  pub readonly intake: Intake = 0,
  pub readonly average: Average = 1500,
}
  claim @fat == @starting_fat + @eaten - @spent

pub fn Body.new(kilograms: u8) -> Body {
  claim result.average == 1500

  fat = Int(kilograms) * energy_per_kilogram
  Body { starting_fat: fat, fat }
}

// What it costs to stay alive for a tick. Fat is costly to carry, which keeps it within bounds
// without any of it having to vanish.
pub fn Body.upkeep(self) -> Int {
  claim if @fat <= 0 { result == 800 } else { result == 800 + @fat / 4000 }

  // Living is never free, and the best bite pays for it in any elk of up to 180 kg.
  claim result > 0
  claim if @fat <= 180 * energy_per_kilogram { result < 10_000 }

  800 + max(@fat, 0) / 4000
}

pub fn Body.has_starved(self) -> Bool { @fat <= 0 }

// The average goes a thirty-second of the way to the intake, rounded down, but never below 1. While
// an elk stands, it doesn't take the last step down to its intake.
pub spec fn next_average(average: Int, intake: Int, is_standing: Bool) -> Int {
  if is_standing and average == intake + 1 { return average }
  max(average + (intake - average).floor_div(32), 1)
}

// What an elk goes by, after these meals in all the ticks of its life.
spec fn average_after(meals: [Intake]) -> Int {
  latest = meals.last() else return 1500
  next_average(average_after(meals[..meals.size - 1]), latest, false)
}

spec data Fraction { numerator: Int, denominator: Int } where denominator > 0

// The true average is never rounded.
spec fn true_average_after(meals: [Intake]) -> Fraction {
  latest = meals.last() else return Fraction { numerator: 1500, denominator: 1 }
  was = true_average_after(meals[..meals.size - 1])
  denominator = 32 * was.denominator
  numerator = 32 * was.numerator + (latest * was.denominator - was.numerator)
  Fraction { numerator: max(numerator, denominator), denominator }
}

// However long an elk lives and whatever it eats, its average is within 0.1 of the true one.
pub proof fn average_stays_true(meals: [Intake]) {
  spec truth = true_average_after(meals)
  spec gap = average_after(meals) * truth.denominator - truth.numerator
  claim -truth.denominator <= 10 * gap <= truth.denominator

  if meals.size > 0 { average_stays_true(meals[..meals.size - 1]) }
}

pub fn Body.pass_tick(edit self, intake: Intake, effort: Size, is_standing: Bool = false) {
  claim @fat == old @fat + intake - (old @upkeep() + effort)
  claim @intake == intake and @eaten == old @eaten + intake
  claim @starting_fat == old @starting_fat
  claim @average == next_average(old @average, intake, is_standing)
  claim min(intake, old @average) <= @average <= max(intake, old @average)

  // A poor meal always lowers an elk's hopes, and one that's clearly better always raises them.
  claim if (if is_standing { intake + 1 } else { max(intake, 1) }) < old @average {
    @average < old @average
  }

  claim if intake >= old @average + 32 { @average > old @average }

  cost = @upkeep() + effort
  @fat += intake - cost
  @eaten += intake
  @spent += cost
  @intake = intake

  // A true average never quite falls to a steady intake. If rounding took it there, an elk that had
  // been snowed in for long would no longer want to leave.
  lowest = if is_standing { min(intake + 1, @average) } else { 1 }
  @average = max((@average * (recent_ticks - 1) + intake) / recent_ticks, lowest)
}

test "fat changes by what was eaten minus what was spent" {
  var body = Body(30)
  body.pass_tick(9000, 500)
  expect (body.eaten, body.spent, body.fat) == (9000, 2800, 6_006_200)
}

test "the average follows recent intake, and forgets older meals" {
  var body = Body(30)
  body.pass_tick(4700, 0)
  expect body.average == 1600
  for _ in 0..300 { body.pass_tick(0, 0) }
  expect body.average == 1
}

test "the average gets nearly two thirds of the way to a new diet in 32 ticks" {
  var body = Body(30)
  for _ in 0..32 { body.pass_tick(9500, 0) }

  // That's 9500 - 8000 * (31 / 32)^32.
  expect F64(body.average).is_near(6603.56, 0.1)
}

data Diet { intake: Intake, ticks: u8 }

test "the average stays within a tenth of the true one, whatever an elk eats" (life: List<Diet>) {
  var body = Body(30), true_average = 1500.0
  for diet in life {
    for _ in 0..diet.ticks {
      body.pass_tick(diet.intake, 0)
      true_average = max(true_average + (F64(diet.intake) - true_average) / 32.0, 1.0)
      expect F64(body.average).is_near(true_average, 0.1)
    }
  }
}
