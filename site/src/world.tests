fn World.run(edit self, seconds: Int) {
  for _ in 0..seconds * steps_per_second { @step() }
}

test "the valley ticks ten times a second" {
  var world = World()
  world.run(3)
  expect world.valley.tick == opening_tick + 30
}
