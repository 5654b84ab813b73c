import ./fixtures { lawn, spot }

const start = spot(10, 5)
const uphill = Step { toward: spot(11, 5) }

test "an elk grazes until the first bite that's below its average, and then leaves" {
  var field = lawn(500), elk = Forager(start, Body(30)), bites = 0
  while FineEnergy(field.at(start).next_bite()) >= elk.body.average {
    elk.pass_tick(edit field, _ => uphill)
    expect elk.at == start
    bites += 1
  }

  elk.pass_tick(edit field, _ => uphill)
  expect bites > 10
  expect (elk.came_from, elk.at) == (start, spot(11, 5))
}

test "a bite that only equals the average is no reason to leave" {
  var field = lawn(0), elk = Forager(start, Body(30))
  expect FineEnergy(field.at(start).next_bite()) == elk.body.average
  elk.pass_tick(edit field, _ => uphill)
  expect elk.at == start
  elk.pass_tick(edit field, _ => uphill)
  expect elk.at != start
}

test "an elk that's snowed in stays, and takes the first gap that opens" {
  var field = lawn(500), elk = Forager(start, Body(30))
  for next in start.around() { field.add_snow(next, 1000) }
  for _ in 0..100 { elk.pass_tick(edit field, _ => uphill) }
  expect elk.at == start and FineEnergy(elk.body.intake) < elk.body.average

  field.warm(spot(9, 4), 400)
  elk.pass_tick(edit field, _ => uphill)
  expect elk.at == spot(9, 4)
}

test "a bounding elk crosses a patch every three ticks, and eats nothing on the way" {
  var field = lawn(500), elk = Forager(start, Body(30))
  dash = Step { toward: spot(90, 5), pace: :bound, stops: false }
  while not elk.is_moving() { elk.pass_tick(edit field, _ => dash) }
  before = elk.body
  for _ in 0..30 { elk.pass_tick(edit field, _ => dash) }
  expect elk.at == spot(21, 5)
  expect elk.body.eaten == before.eaten
  expect before.fat - elk.body.fat > 30 * 2600
}

test "an elk that has been snowed in until its meals are all alike still takes the first gap" {
  var field = lawn(500), elk = Forager(start, Body(30))
  for next in start.around() { field.add_snow(next, 1000) }
  for _ in 0..600 {
    field.regrow(start)
    elk.pass_tick(edit field, _ => uphill)
  }

  expect (elk.at, elk.body.intake) == (start, 600)

  field.warm(spot(9, 4), 400)
  field.regrow(start)
  elk.pass_tick(edit field, _ => uphill)
  expect (elk.at, elk.body.intake) == (spot(9, 4), 600)
}

test "an elk that has come to expect 90 leaves a meal of 80, and stays for one of 90" {
  var used_to_90 = Body(30)
  for _ in 0..300 { used_to_90.pass_tick(0, 0) }
  expect used_to_90.average == 1
  for _ in 0..300 { used_to_90.pass_tick(90, 0) }
  expect F64(used_to_90.average).is_near(89.99, 0.1)

  for (age, meal, leaves) in [(2600, 80, true), (0, 90, false)] {
    var field = lawn(age), elk = Forager(start, used_to_90)
    while field.at(start).next_bite() > meal { _ = field.bite(start) }
    elk.pass_tick(edit field, _ => uphill)
    expect elk.body.intake == meal and elk.is_moving() == leaves
  }
}
