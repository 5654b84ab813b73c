import ./paint/stage { place_of }
import ./rules/fixtures { spot }

fn World.run(edit self, seconds: Int, speed: Speed = :gentle) {
  for _ in 0..seconds * steps_per_second { @step(speed) }
}

fn World.point_at(edit self, column: F32, row: F32, is_pressed: Bool) {
  camera = @stage().camera()
  uv = (place_of(vec2(column, row)) - camera.top_left) / camera.size
  @grant(:point(Pointer { uv, is_pressed }))
}

test "the valley ticks ten times a second, or forty when hurried, or not at all" {
  var world = World()
  world.run(3)
  expect world.valley.tick == opening_tick + 30
  world.run(1, :fast)
  world.run(1, :paused)
  expect world.valley.tick == opening_tick + 70
}

test "one quick stroke of snow leaves an unbroken drift" {
  var world = World()
  world.grant(:load_brush(:snow))
  world.point_at(8.5, -1, true)
  world.point_at(8.5, 13, true)
  for row in 0..12 {
    expect not world.valley.meadow.at(spot(8, row)).is_passable()
    expect world.valley.meadow.at(spot(10, row)).snow == 0
  }
}

test "hovering over the slope or brushing the sky changes nothing" {
  var world = World()
  before = world.valley.meadow
  world.point_at(8, 5, false)
  world.run(1, :paused)
  world.point_at(15, -6, true)
  world.run(1, :paused)
  expect world.valley.meadow == before
}
