// The valley as the viewer has it: running in real time, with one part of its painting in view.
import shading { Vec2, vec2 }
import ./paint/painting { Painting }
import ./paint/stage { Stage, view_size }
import ./rules/valley { Valley }

pub const steps_per_second = 60
const steps_per_tick = 6

// The show opens in April, when there's already some green to see.
const opening_tick = 560

// `steps` counts all that have been taken, and `phase` those since the valley's last tick.
pub type World {
  pub readonly valley: Valley,
  pub readonly painting: Painting,
  canvas_size: Vec2 = vec2(1200, 500),
  steps: Int = 0,
  phase: Int = 0,
}

pub fn World.new() -> World {
  var valley = Valley()
  for _ in 0..opening_tick { valley.pass_tick() }
  World { painting: Painting(valley), valley }
}

// The size is in pixels.
pub fn World.resize(edit self, width: Int, height: Int) {
  @canvas_size = vec2(F32(max(width, 1)), F32(max(height, 1)))
}

pub fn World.step(edit self) {
  @steps += 1
  @phase += 1
  if @phase >= steps_per_tick {
    @phase -= steps_per_tick
    @valley.pass_tick()
  }

  @painting.follow(@valley, F32(@phase) / F32(steps_per_tick))
}

pub fn World.stage(self) -> Stage {
  size = view_size(@canvas_size.x / @canvas_size.y)
  Stage {
    center: 15,
    size,
    pixel: size.y / @canvas_size.y,
    time: F32(@steps) / F32(steps_per_second),
    tick: F32(@valley.tick),
  }
}
