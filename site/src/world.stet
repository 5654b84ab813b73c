// The valley as the viewer has it: running in real time, with one part of its painting in view.
import shading { Vec2, vec2 }
import ./paint/painting { Painting }
import ./paint/stage { Stage, view_size }
import ./reel { Reel }
import ./rules/herd { Dye }
import ./rules/valley { Valley }

pub const steps_per_second = 60
const steps_per_tick = 6

// The show opens in April, when there's already some green to see.
const opening_tick = 560

pub type Request = wind_by(F32) | wind_to(F32) | follow(Dye)

// `steps` counts all that have been taken, and `phase` those since the valley's last tick.
pub type World {
  pub readonly valley: Valley,
  pub readonly painting: Painting,
  pub readonly reel: Reel = Reel(),
  canvas_size: Vec2 = vec2(1200, 500),
  steps: Int = 0,
  phase: Int = 0,
}

pub fn World.new() -> World {
  var valley = Valley()
  for _ in 0..opening_tick { valley.pass_tick() }
  World { painting: Painting(valley), valley }
}

// The size is in pixels.
pub fn World.resize(edit self, width: Int, height: Int) {
  @canvas_size = vec2(F32(max(width, 1)), F32(max(height, 1)))
}

pub fn World.grant(edit self, request: Request) {
  match request {
    :wind_by(columns) => @reel.wind_by(columns)
    :wind_to(column) => @reel.wind_to(column)
    :follow(dye) => @reel.follow(dye)
  }
}

pub fn World.step(edit self) {
  @steps += 1
  @phase += 1
  if @phase >= steps_per_tick {
    @phase -= steps_per_tick
    @valley.pass_tick()
  }

  @reel.step(@valley, @stage().size.x)
  @painting.follow(@valley, F32(@phase) / F32(steps_per_tick))
}

pub fn World.stage(self) -> Stage {
  size = view_size(@canvas_size.x / @canvas_size.y)
  Stage {
    center: @reel.center,
    size,
    pixel: size.y / @canvas_size.y,
    time: F32(@steps) / F32(steps_per_second),
    tick: F32(@valley.tick),
  }
}
