// What a naturalist would note down about one elk.
import ./rules/body { Body, energy_per_kilogram }
import ./rules/elk { Elk }
import ./rules/herd { Dye, Herd }
import ./rules/meadow { Meadow }
import ./rules/patch { Age }

type Kilograms = Decimal(1)

// `intake` and `average` are percentages of the best mouthful that there can be.
pub data FieldNotes {
  dye: Dye,
  title: Text,
  doing: Text,
  intake: Int,
  average: Int,
  fat: Text,
  memory: Text,
}

pub fn FieldNotes.of(elk: Elk, herd: Herd, meadow: Meadow) -> FieldNotes {
  state = elk.forager.body
  role = if herd.elder()?.number == elk.number { "elder" } else { elk.kind().name }
  age = if elk.years == 0 { "born this year" } else { "aged {elk.years}" }
  FieldNotes {
    dye: herd.dye,
    title: "{herd.dye.title} {role}, {age}",
    doing: doing(elk, meadow),
    intake: state.intake / 100,
    average: state.average.to_int(:floor) / 100,
    fat: fat_sum(state),
    memory: "Remembers {elk.memory.route.size.with_noun("stopover", "stopovers")}",
  }
}

// The answer is worked out from the rounded figures, so that it's right as printed. An elk starts
// with whole kilograms, so only two of them can be out, by half a tenth each.
fn fat_sum(state: Body) -> Text {
  start = kilograms(state.starting_fat)
  (eaten, spent) = (kilograms(state.eaten), kilograms(state.spent))
  "{start} + {eaten} eaten − {spent} spent = {start + eaten - spent} kg of fat"
}

fn kilograms(energy: Int) -> Kilograms {
  nearest_tenth = (F64(energy) / F64(energy_per_kilogram)).to_fixed(1)
  Kilograms.read(nearest_tenth) else panic("any Int of energy fits, to one place")
}

fn doing(elk: Elk, meadow: Meadow) -> Text {
  if elk.forager.is_moving() { return elk.errand.mood.label }
  if elk.forager.is_snowed_in(meadow) { return "Snowed in, with no way on" }
  "Grazing on {grass_name(meadow.at(elk.forager.at).age)}"
}

fn grass_name(age: Age) -> Str {
  if age == 0 { return "last year's thatch" }
  if age < patch.tender_age { return "the first shoots" }
  if age <= patch.flowering_age { return "tender grass" }
  if age <= patch.coarse_age { "flowering grass" } else { "coarse grass" }
}

test "the notes give an elk's meal, its fat and its memory" {
  var grass = patch.Patch(:turf, 0), herd = Herd(:indigo)
  grass.warm(500)
  var field = Meadow(_ => grass)
  for tick in 0..2 { herd.pass_tick(edit field, [], tick) }
  expect FieldNotes.of(herd.elk[0], herd, field) == FieldNotes {
    dye: :indigo,
    title: "Indigo elder, aged 11",
    doing: "Grazing on tender grass",
    intake: 78,
    average: 19,
    fat: "24.0 + 0.1 eaten − 0.0 spent = 24.1 kg of fat",
    memory: "Remembers 3 stopovers",
  }

  drifts = Meadow(_ => patch.Patch(:turf, 900))
  expect FieldNotes.of(herd.elk[2], herd, drifts).doing == "Snowed in, with no way on"
}
