import ./paint/stage { place_of }
import ./rules/fixtures { spot }

fn World.run(edit self, seconds: Int, speed: Speed = :gentle) {
  for _ in 0..seconds * steps_per_second { @step(speed) }
}

fn World.point_at(edit self, column: F32, row: F32, is_pressed: Bool) {
  camera = @stage().camera()
  uv = (place_of(vec2(column, row)) - camera.top_left) / camera.size
  @grant(:point(Pointer { uv, is_pressed }))
}

test "the valley ticks ten times a second, or forty when hurried, or not at all" {
  var world = World()
  world.run(3)
  expect world.valley.tick == opening_tick + 30
  world.run(1, :fast)
  world.run(1, :paused)
  expect world.valley.tick == opening_tick + 70
}

test "one quick stroke of snow leaves an unbroken drift" {
  var world = World()
  world.grant(:load_brush(:snow))
  world.point_at(8.5, -1, true)
  world.point_at(8.5, 13, true)
  for row in 0..12 {
    expect not world.valley.meadow.at(spot(8, row)).is_passable()
    expect world.valley.meadow.at(spot(10, row)).snow == 0
  }
}

test "hovering over the slope or brushing the sky changes nothing" {
  var world = World()
  before = world.valley.meadow
  world.point_at(8, 5, false)
  world.run(1, :paused)
  world.point_at(15, -6, true)
  world.run(1, :paused)
  expect world.valley.meadow == before
}

// What a viewer can do. A captured pointer can be well outside the view, and a window any shape.
type Percent = Int where -100 <= it <= 200
type Steps = Int where 0 <= it <= 40

type Act =
  | stroke(across: Percent, down: Percent, is_pressed: Bool)
  | load(Paint)
  | wind(i16)
  | choose(Dye)
  | leave
  | resize(width: u16, height: u16)
  | wait(Speed, Steps)

fn World.act(edit self, act: Act) {
  match act {
    :stroke(across, down, is_pressed) => {
      @grant(:point(Pointer { uv: vec2(F32(across), F32(down)) / 100, is_pressed }))
    }
    :load(paint) => @grant(:load_brush(paint))
    :wind(columns) => @grant(:wind_by(F32(columns)))
    :choose(dye) => @grant(:follow(dye))
    :leave => @grant(:stop_pointing)
    :resize(width, height) => @resize(width, height)
    :wait(speed, steps) => for _ in 0..steps { @step(speed) }
  }
}

test "whatever the viewer does, only time moves the elk, and the view stays on the painting" (
  acts: [Act; 16],
) {
  set_time_limit(4m)
  var world = World(), sixths = 0
  for act in acts {
    before = world.valley
    world.act(act)
    match act {
      :wait(:gentle, steps) => sixths += steps
      :wait(:fast, steps) => sixths += 4 * steps
      else => expect world.valley.herds == before.herds
    }

    expect world.valley.tick == opening_tick + sixths / 6
    expect 0 < world.reel.center < 96
    for index, found in world.valley.meadow.patches {
      expect found.age >= before.meadow.patches[index].age
    }
  }
}
