// Which part of the painting is wound into view. It keeps up with a herd until the viewer takes the
// crank.
import shading { mix }
import ./paint/stage { clamp_center, middle_of }
import ./rules/grid { Spot }
import ./rules/herd { Dye, Herd }
import ./rules/meadow { Meadow }
import ./rules/valley { Valley }

// The share of the way to its herd that the reel's target goes in a step.
const gliding_share: F32 = 0.018
const chasing_share: F32 = 0.08

// In hurried days, a herd can outrun the glide. Once it has been out of view for three seconds, the
// reel gives chase, and keeps that up until it has caught up.
const steps_before_chase = 180

type Pursuit = gliding(steps_out_of_view: Int) | chasing

// `center` glides toward `target`.
pub type Reel {
  pub readonly center: F32 = 15,
  pub readonly target: F32 = 15,
  pub readonly herd: Dye = :madder,
  pub readonly is_following: Bool = true,
  pursuit: Pursuit = :gliding(0),
}

pub fn Reel.new() -> Reel { Reel {} }

pub fn Reel.follow(edit self, dye: Dye) { (@herd, @is_following) = (dye, true) }

pub fn Reel.wind_to(edit self, column: F32) { (@target, @is_following) = (column, false) }

pub fn Reel.wind_by(edit self, columns: F32) { @wind_to(@target + columns) }

pub fn Reel.step(edit self, valley: Valley, view_width: F32) {
  herd = valley.herd(@herd)
  if @is_following and column_to_follow(herd, valley.meadow, view_width) is some(column) {
    @target = mix(@target, column, if @pursuit == :chasing { chasing_share } else { gliding_share })
    @pursuit = @next_pursuit(herd, column, view_width)
  } else {
    @pursuit = :gliding(0)
  }

  @target = clamp_center(@target, view_width)
  @center = clamp_center(mix(@center, @target, 0.15), view_width)
}

fn Reel.next_pursuit(self, herd: Herd, column: F32, view_width: F32) -> Pursuit {
  match @pursuit {
    :gliding(_) if herd.elk.any(elk => @shows_whole(elk.forager.at, view_width)) => :gliding(0)
    :gliding(steps) => if steps + 1 < steps_before_chase { :gliding(steps + 1) } else { :chasing }
    :chasing => if @has_caught_up(column, view_width) { :gliding(0) } else { :chasing }
  }
}

fn Reel.shows_whole(self, patch: Spot, view_width: F32) -> Bool {
  (middle_of(patch).x - @center).abs() + 0.5 <= view_width / 2
}

fn Reel.has_caught_up(self, column: F32, view_width: F32) -> Bool {
  (clamp_center(column, view_width) - @center).abs() < 1
}

// There may be no elk near the middle of a herd that's too spread out to show whole.
fn column_to_follow(herd: Herd, meadow: Meadow, view_width: F32) -> F32? {
  columns = herd.elk.map(elk => elk.forager.at.column)
  spread = (try columns.max()) - (try columns.min()) + 1
  if F32(spread) <= view_width { return herd.middle_column() }
  middle_of((try herd.leader(meadow)).forager.at).x
}
