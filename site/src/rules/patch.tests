pub fn with_snow_and_age(found: Patch, snow: Snow, age: Age) -> Patch {
  Patch { ..found, snow, age }
}

expect [0, 150, 300, 1100, 1850, 2600, 8000].map(age => quality(age))
  == [15, 57, 100, 100, 70, 40, 15]

test "grass sprouts only once its snow has melted" {
  var patch = Patch(:turf, 100)
  patch.warm(150)
  expect (patch.snow, patch.age) == (0, 0)
  patch.warm(150)
  expect patch.age == 150
}

test "late snow holds grass at the age that it had reached" {
  var patch = Patch(:turf, 0)
  patch.warm(500)
  patch.add_snow(1000)
  patch.warm(300)
  expect (patch.snow, patch.age) == (700, 500)
}

test "each bite is smaller than the last, until the leaf regrows" {
  var patch = Patch(:turf, 0)
  patch.warm(tender_age)
  expect [patch.bite(), patch.bite(), patch.bite()] == [10_000, 9600, 9300]
  for _ in 0..50 { patch.regrow() }
  expect (patch.next_bite(), patch.age) == (10_000, tender_age)
}

test "crags, water and deep snow can't be crossed" {
  expect Patch(:turf, 600).is_passable()
  expect not Patch(:turf, 601).is_passable()
  expect not Patch(:crag, 0).is_passable()
  expect not Patch(:water, 0).is_passable()
}
