import ./rules/fixtures { drifts_around, herd_in_columns }
import ./rules/forager { Pace }
import ./rules/grid { Column }
import ./rules/valley { with_herd, with_meadow }

// These are the narrowest view and the widest.
type Width = Int where 13 <= it <= 60

// Some of a herd of four go straight to a column, faster than real elk could keep up. The others
// stand where they are, and may be snowed in.
type Part = goes | stands | is_buried
data Leg { parts: [Part; 4], goal: Column, pace: Pace, is_hurried: Bool }

fn Reel.settle(edit self, view_width: F32) {
  unmoving = Valley()
  for _ in 0..900 { @step(unmoving, view_width) }
}

fn Reel.sees(self, column: Column, width: Width) -> Bool {
  (F32(column) + 0.5 - @center).abs() < F32(width) / 2
}

// After each leg, the herd rests for ten seconds.
fn expect_herd_followed(width: Width, start: [Column; 4], legs: [Leg]) {
  var reel = Reel(), columns = start, steps_unseen = 0
  for leg in legs {
    buried = [0, 1, 2, 3].filter(place => leg.parts[place] == :is_buried)
    var valley = with_meadow(Valley(), drifts_around(herd_in_columns(columns), buried))
    var sixths = 0, steps_rested = 0
    while steps_rested < 600 {
      sixths += if leg.is_hurried { 4 } else { 1 }
      moving =
        [0, 1, 2, 3].filter(place => leg.parts[place] == :goes and columns[place] != leg.goal)
      if moving.is_empty() { steps_rested += 1 }
      if sixths >= leg.pace.ticks * 6 {
        sixths -= leg.pace.ticks * 6
        for place in moving {
          columns[place] += if columns[place] < leg.goal { 1 } else { -1 }
        }
      }

      valley = with_herd(valley, herd_in_columns(columns))
      reel.step(valley, F32(width))
      steps_unseen = if columns.any(column => reel.sees(column, width)) {
        0
      } else {
        steps_unseen + 1
      }

      expect steps_unseen <= 5 * 60
    }

    in_order = columns.sorted()
    is_too_spread = in_order[3] - in_order[0] + 1 > width
    leader = leg.parts.find_where(part => part != :is_buried) else 0
    middle = F32(columns.sum(column => Int(column))) / 4
    wanted = 0.5 + if is_too_spread { F32(columns[leader]) } else { middle }
    expect reel.center.is_near(clamp_center(wanted, F32(width)), 0.05)
  }
}

test "the reel follows a herd until it's cranked, and stops at the painting's ends" {
  var reel = Reel()
  reel.settle(13)
  expect reel.center.is_near(8.5, 0.01)

  reel.wind_by(500)
  reel.settle(30)
  expect not reel.is_following and reel.center.is_near(82.6, 0.01)

  // The turns that went past the end don't have to be undone.
  reel.wind_by(-10)
  reel.settle(30)
  expect reel.center.is_near(72.6, 0.01)
}

test "however a herd splits and runs, it's never unseen for over five seconds, and the view settles" (
  width: Width,
  start: [Column; 4],
  legs: [Leg; 3],
) {
  set_time_limit(10m)
  expect_herd_followed(width, start, legs)
}

test "a herd that keeps together can't outrun the narrowest view, even in hurried days" {
  (parts, pace) = ([Part.goes; 4], each(Pace.walk, :trot, :bound))
  expect_herd_followed(
    13,
    [0, 0, 0, 0],
    [
      Leg { parts, goal: 95, pace, is_hurried: true },
      Leg { parts, goal: 0, pace, is_hurried: true },
    ],
  )
}

test "a herd that just fits is followed by its middle, and one a column longer by its leader" {
  rest = Leg {
    parts: [:is_buried, :stands, :stands, :stands],
    goal: 0,
    pace: :walk,
    is_hurried: false,
  }

  expect_herd_followed(13, [40, each(52, 53), 41, 42], [rest])
}

test "the view glides to a herd at the valley's far end, and needn't give chase" {
  valley = with_herd(Valley(), herd_in_columns([90, 91, 92, 93]))
  var reel = Reel(), target: F32 = 15
  for _ in 0..600 {
    reel.step(valley, 13)
    target = min(target + (92 - target) * 0.018, 91.1)
    expect reel.target.is_near(target, 0.001)
  }
}
