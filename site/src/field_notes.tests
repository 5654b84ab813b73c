import ./rules/fixtures { opening_day }
import ./rules/calendar
import ./rules/patch { Intake }
import ./rules/valley { Valley }

const energy_per_tenth = energy_per_kilogram / 10

// Reads a card's sum as a viewer would, and checks it against the elk's true figures.
fn expect_right_sum(sum: Str, state: Body) {
  [start, "+", eaten, "eaten", "−", spent, "spent", "=", fat, "kg", "of", "fat"] =
    sum.split(' ').list() else panic("not a sum: {sum}")
  expect energy_in(start) + energy_in(eaten) - energy_in(spent) == energy_in(fat)
  expect (energy_in(fat) - state.fat).abs() <= energy_per_tenth
  for (figure, energy) in [
    (start, state.starting_fat),
    (eaten, state.eaten),
    (spent, state.spent),
  ] {
    expect (energy_in(figure) - energy).abs() <= energy_per_tenth / 2
  }
}

fn energy_in(figure: Str) -> Int {
  expect figure.cut('.').1?.size == 1
  (figure.replace(".", "").to_int() else panic("not a figure: {figure}")) * energy_per_tenth
}

test "the sums on the opening day's cards are right as printed" {
  valley = opening_day().painted
  cards = Map.of(
    valley.herds.flat_map(herd => herd.elk.map(elk => FieldNotes.of(elk, herd, valley.meadow))),
    notes => (notes.title, notes.fat),
  )
  expect cards["Indigo cow, aged 8"] == "24.0 + 7.5 eaten − 5.8 spent = 25.7 kg of fat"
  expect cards["Madder elder, aged 11"] == "24.0 + 10.0 eaten − 6.2 spent = 27.8 kg of fat"

  // Rounded by itself, the fat of these two would be 25.8 and 23.8.
  expect cards["Madder cow, aged 1"] == "24.0 + 7.7 eaten − 6.0 spent = 25.7 kg of fat"
  expect cards["Indigo elder, aged 11"] == "24.0 + 5.6 eaten − 5.9 spent = 23.7 kg of fat"
}

test "two figures that are each half a tenth out leave the answer just within a tenth" {
  var state = Body(24)
  for _ in 0..5 { state.pass_tick(10_000, 6000 - state.upkeep()) }
  expect (state.eaten, state.spent) == (50_000, 30_000)
  expect fat_sum(state) == "24.0 + 0.3 eaten − 0.1 spent = 24.2 kg of fat"
  expect_right_sum(fat_sum(state), state)
}

data Stretch { intake: Intake, effort: u16, ticks: u8 }

test "the sum is right whatever an elk eats and spends" (
  starting_kilograms: u8,
  life: List<Stretch>,
) {
  var state = Body(starting_kilograms)
  for stretch in life {
    for _ in 0..stretch.ticks {
      state.pass_tick(stretch.intake, stretch.effort)
      expect_right_sum(fat_sum(state), state)
    }
  }
}

test "every card's sum is right on every tick of the first year" {
  set_time_limit(4m)
  var valley = Valley()
  for _ in 0..calendar.ticks_per_year {
    valley.pass_tick()
    for herd in valley.herds {
      for elk in herd.elk {
        expect_right_sum(FieldNotes.of(elk, herd, valley.meadow).fat, elk.forager.body)
      }
    }
  }
}
