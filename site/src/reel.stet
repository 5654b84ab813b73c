// Which part of the painting is wound into view. It keeps up with a herd until the viewer takes the
// crank.
import shading { mix }
import ./paint/stage { clamp_center }
import ./rules/herd { Dye }
import ./rules/valley { Valley }

// `center` glides toward `target`.
pub type Reel {
  pub readonly center: F32 = 15,
  pub readonly target: F32 = 15,
  pub readonly herd: Dye = :madder,
  pub readonly is_following: Bool = true,
}

pub fn Reel.new() -> Reel { Reel {} }

pub fn Reel.follow(edit self, dye: Dye) { (@herd, @is_following) = (dye, true) }

pub fn Reel.wind_to(edit self, column: F32) { (@target, @is_following) = (column, false) }

pub fn Reel.wind_by(edit self, columns: F32) { @wind_to(@target + columns) }

pub fn Reel.step(edit self, valley: Valley, view_width: F32) {
  if @is_following and valley.herd(@herd).middle_column() is some(column) {
    @target = mix(@target, column, 0.018)
  }

  @target = clamp_center(@target, view_width)
  @center = clamp_center(mix(@center, @target, 0.15), view_width)
}

fn Reel.settle(edit self, view_width: F32) {
  unmoving = Valley()
  for _ in 0..900 { @step(unmoving, view_width) }
}

test "the reel follows a herd until it's cranked, and stops at the painting's ends" {
  var reel = Reel()
  reel.settle(13)
  expect reel.center.is_near(8.5, 0.01)

  reel.wind_by(500)
  reel.settle(30)
  expect not reel.is_following and reel.center.is_near(82.6, 0.01)

  // The turns that went past the end don't have to be undone.
  reel.wind_by(-10)
  reel.settle(30)
  expect reel.center.is_near(72.6, 0.01)
}
