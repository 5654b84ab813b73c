// An elk's energy: what it has eaten and spent, and the fat that's left over.
import ./patch { Intake }

pub const energy_per_kilogram = 200_000

// About this many ticks count as recent. Time spent walking counts too, with nothing eaten.
const recent_ticks = 32

// Energy to the millionth, since a rounding in every tick adds up.
pub type FineEnergy = Decimal(6)

// It never reaches 0, so eating nothing is always worse than usual.
pub type Average = FineEnergy where 1 <= it <= 10_000

// `eaten` and `spent` are lifetime totals, and `intake` is what was eaten in the latest tick.
pub type Body {
  pub readonly starting_fat: Int,
  pub readonly fat: Int,
  pub readonly eaten: Int = 0,
  pub readonly spent: Int = 0,
  pub readonly intake: Intake = 0,
  pub readonly average: Average = 1500,
}
  claim @fat == @starting_fat + @eaten - @spent

pub fn Body.new(kilograms: u8) -> Body {
  claim result.average == 1500

  fat = Int(kilograms) * energy_per_kilogram
  Body { starting_fat: fat, fat }
}

// What it costs to stay alive for a tick. Fat is costly to carry, which keeps it within bounds
// without any of it having to vanish.
pub fn Body.upkeep(self) -> Int {
  claim if @fat <= 0 { result == 800 } else { result == 800 + @fat / 4000 }

  // Living is never free, and the best bite pays for it in any elk of up to 180 kg.
  claim result > 0
  claim if @fat <= 180 * energy_per_kilogram { result < 10_000 }

  800 + max(@fat, 0) / 4000
}

pub fn Body.has_starved(self) -> Bool { @fat <= 0 }

// The average goes a thirty-second of the way to the intake, rounded up to a millionth, but never
// below 1.
pub spec fn next_average(average: FineEnergy, intake: Int) -> FineEnergy {
  step = (intake * 1_000_000 - average.units + 31).floor_div(32)
  FineEnergy.units(max(average.units + step, 1_000_000))
}

// What an elk goes by, after these meals in all the ticks of its life.
spec fn average_after(meals: [Intake]) -> FineEnergy {
  latest = meals.last() else return 1500
  next_average(average_after(meals[..meals.size - 1]), latest)
}

spec data Fraction { numerator: Int, denominator: Int } where denominator > 0

// The true average is never rounded.
spec fn true_average_after(meals: [Intake]) -> Fraction {
  latest = meals.last() else return Fraction { numerator: 1500, denominator: 1 }
  was = true_average_after(meals[..meals.size - 1])
  denominator = 32 * was.denominator
  numerator = 32 * was.numerator + (latest * was.denominator - was.numerator)
  Fraction { numerator: max(numerator, denominator), denominator }
}

// However long an elk lives and whatever it eats, its average is within 0.1 of the true one.
pub proof fn average_stays_true(meals: [Intake]) {
  spec truth = true_average_after(meals)
  spec gap = average_after(meals).units * truth.denominator - 1_000_000 * truth.numerator
  claim -100_000 * truth.denominator <= gap <= 100_000 * truth.denominator

  // It's never below it either, so an elk never stays for a meal that's truly worse than usual.
  claim gap >= 0

  if meals.size > 0 { average_stays_true(meals[..meals.size - 1]) }
}

pub fn Body.pass_tick(edit self, intake: Intake, effort: Size) {
  claim @fat == old @fat + intake - (old @upkeep() + effort)
  claim @intake == intake and @eaten == old @eaten + intake
  claim @starting_fat == old @starting_fat
  claim @average == next_average(old @average, intake)
  spec meal = FineEnergy(intake)
  claim min(meal, old @average) <= @average <= max(meal, old @average)

  // A meal that's clearly poorer always lowers an elk's hopes, and a better one always raises them.
  claim if max(meal, 1) + 0.000032 <= old @average { @average < old @average }
  claim if meal > old @average { @average > old @average }

  cost = @upkeep() + effort
  @fat += intake - cost
  @eaten += intake
  @spent += cost
  @intake = intake

  // A true average never quite falls to a steady intake, and rounding up keeps this one from it
  // too. Otherwise an elk that had been snowed in for long would no longer want to leave.
  total = @average * (recent_ticks - 1) + FineEnergy(intake)
  @average = max(total.div(recent_ticks, :ceiling), 1)
}

test "fat changes by what was eaten minus what was spent" {
  var body = Body(30)
  body.pass_tick(9000, 500)
  expect (body.eaten, body.spent, body.fat) == (9000, 2800, 6_006_200)
}

test "the average follows recent intake, and forgets older meals" {
  var body = Body(30)
  body.pass_tick(4700, 0)
  expect body.average == 1600
  for _ in 0..300 { body.pass_tick(0, 0) }
  expect body.average == 1
}

test "the average gets nearly two thirds of the way to a new diet in 32 ticks" {
  var body = Body(30)
  for _ in 0..32 { body.pass_tick(9500, 0) }

  // That's 9500 - 8000 * (31 / 32)^32.
  expect F64(body.average).is_near(6603.56, 0.1)
}

data Diet { intake: Intake, ticks: u8 }

test "the average stays within a tenth of the true one, whatever an elk eats" (life: List<Diet>) {
  var body = Body(30), true_average = 1500.0
  for diet in life {
    for _ in 0..diet.ticks {
      body.pass_tick(diet.intake, 0)
      true_average = max(true_average + (F64(diet.intake) - true_average) / 32.0, 1.0)
      expect F64(body.average).is_near(true_average, 0.1)
    }
  }
}
