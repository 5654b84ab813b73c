import ./paint/puppets { Pose }
import ./paint/stage { middle_of, place_of }
import ./rules/fixtures { dab_all_over, dab_often, paint_wall_until, pass_until, spot, spots_in }
import ./rules/grid { Spot }

// The helpers come first, and then the tests, by subject.

// It's paused and at rest, in the painting of a window that's 940 by 665.
fn wound_to(column: F32) -> World {
  var world = World()
  world.resize(902, 376)
  world.grant(:wind_to(column))
  world.run(2, :paused)
  world
}

fn World.run(edit self, seconds: Int, speed: Speed = :gentle) {
  for _ in 0..seconds * steps_per_second { @step(speed) }
}

fn World.point_at(edit self, column: F32, row: F32, is_pressed: Bool) {
  camera = @stage().camera()
  uv = (place_of(vec2(column, row)) - camera.top_left) / camera.size
  @grant(:point(Pointer { uv, is_pressed }))
}

// It's in pixels of that window, where the painting begins at (19, 63).
fn World.point_in_window(edit self, x: F32, y: F32, is_pressed: Bool) {
  @grant(:point(Pointer { uv: vec2((x - 19) / 902, (y - 63) / 376), is_pressed }))
}

fn World.click(edit self, brush: Brush, column: Int, row: Int) {
  @grant(:load_brush(brush))
  for is_pressed in [true, false] { @point_at(F32(column) + 0.5, F32(row) + 0.5, is_pressed) }
}

// Each patch whose snow differs from the left-alone valley's, by its column, its row and how much.
fn World.snow_added(self) -> List<(Int, Int, Int)> {
  alone = @valleys.alone else return []
  spots_in(0, 95)
    .map(at => {
      added = @valleys.painted.meadow.at(at).snow - alone.valley.meadow.at(at).snow
      (Int(at.column), Int(at.row), Int(added))
    })
    .filter(patch => patch.2 != 0)
}

fn snow_from_one_dab(column: Int, row: Int, wound: F32) -> List<(Int, Int, Int)> {
  var world = wound_to(wound)
  world.click(:snow, column, row)
  world.snow_added()
}

fn World.ghosts(self) -> List<Pose> { @painting.cast(@attention()).filter(pose => pose.is_ghost) }

// The paintings of windows that are 1280 by 760, and 320 by 640.
const laptop = (1242, 471)
const phone = (301, 216)

fn World.shows(self, id: ElkId) -> Bool {
  camera = @stage().camera()
  uv = (place_of(@painting.troupe.poses[id].site) - camera.top_left) / camera.size
  0 <= uv.x <= 1 and 0 <= uv.y <= 1
}

fn World.followed_in_view(self) -> List<Int> {
  herd = @valleys.painted.herd(@reel.herd)
  herd.elk.map(elk => elk.number).filter(number => @shows(ElkId { dye: herd.dye, number }))
}

fn World.expect_herd_kept_until(edit self, year: Int, tick: Int, speed: Speed) {
  var steps_unseen = 0
  while (@valleys.painted.year, Int(@valleys.painted.tick)) < (year, tick) {
    @step(speed)
    steps_unseen = if @followed_in_view().is_empty() { steps_unseen + 1 } else { 0 }
    expect steps_unseen <= 5 * 60
  }
}

// The percent of a dab that lands 0, 1 or 2 rows from its center, in its own column and the next.
const strengths = [[100, 86, 44], [65, 51, 9]]

fn strength_at(at: Spot, column: Int, row: Int) -> Int {
  in_column = strengths.get((at.column - column).abs()) else return 0
  in_column.get((at.row - row).abs()) else 0
}

// A place across or down the view, in hundredths of it. A captured pointer can be well outside.
type Hundredths = Int where -100 <= it <= 200
type Steps = Int where 0 <= it <= 40

// What a viewer can do, in a window of any shape.
type Act =
  | stroke(across: Hundredths, down: Hundredths, is_pressed: Bool)
  | load(Brush)
  | wind(i16)
  | choose(Dye)
  | leave
  | show_ghosts(Bool)
  | resize(width: u16, height: u16)
  | wait(Speed, Steps)

fn World.act(edit self, act: Act) {
  match act {
    :stroke(across, down, is_pressed) => {
      @grant(:point(Pointer { uv: vec2(F32(across), F32(down)) / 100, is_pressed }))
    }
    :load(chosen) => @grant(:load_brush(chosen))
    :wind(columns) => @grant(:wind_by(F32(columns)))
    :choose(dye) => @grant(:follow(dye))
    :leave => @grant(:stop_pointing)
    :show_ghosts(is_shown) => @grant(:show_ghosts(is_shown))
    :resize(width, height) => @resize(width, height)
    :wait(speed, steps) => for _ in 0..steps { @step(speed) }
  }
}

// A pressed pointer can be anywhere, and far off if the window is small.
data Move { across: Hundredths, down: Hundredths, is_flung: Bool, is_held: Bool }

fn Move.uv(self) -> Vec2 {
  vec2(F32(@across), F32(@down)) * if @is_flung { 0.4 } else { 0.01 }
}

// The sites that a straight stroke crosses in the painting, a small part of a patch apart.
fn World.sites_between(self, from: Vec2, to: Vec2) -> List<Vec2> {
  parts = 1 + ((to - from).length() * 1000).to_int_clamped()
  var sites = List<Vec2>()
  for part in 0..=parts {
    uv = from.mix(to, F32(part) / F32(parts))
    if -0.0001 <= uv.x <= 1.0001 and -0.0001 <= uv.y <= 1.0001 {
      sites.push(site_at(@stage().place_at(uv)))
    }
  }

  sites
}

fn is_within(at: Spot, site: Vec2, columns: F32, rows: F32) -> Bool {
  gap = middle_of(at) - site
  gap.x.abs() <= columns and gap.y.abs() <= rows
}

// Time

test "the valley ticks ten times a second, or forty when hurried, or not at all" {
  var world = World()
  world.run(3)
  expect world.valleys.painted.tick == opening_tick + 30
  world.run(1, :fast)
  world.run(1, :paused)
  expect world.valleys.painted.tick == opening_tick + 70
}

test "pausing stops both valleys, and hurrying keeps them on the same tick" {
  var world = World()
  world.point_at(8, 5, true)
  for (speed, tick) in [(Speed.paused, 560), (:fast, 600), (:paused, 600), (:gentle, 610)] {
    world.run(1, speed)
    expect world.valleys.painted.tick == tick and world.valleys.alone?.valley.tick == tick
  }
}

test "whatever the viewer does, only time moves the elk, and the view stays on the painting" (
  acts: [Act; 16],
) {
  set_time_limit(4m)
  var world = World(), sixths = 0
  for act in acts {
    before = world.valleys.painted
    world.act(act)
    match act {
      :wait(:gentle, steps) => sixths += steps
      :wait(:fast, steps) => sixths += 4 * steps
      else => expect world.valleys.painted.herds == before.herds
    }

    expect world.valleys.painted.tick == opening_tick + sixths / 6
    expect 0 < world.reel.center < 96
    for index, found in world.valleys.painted.meadow.patches {
      expect found.age >= before.meadow.patches[index].age
    }
  }
}

// What makes a year painted

test "hovering over the slope or brushing the sky changes nothing" {
  var world = World()
  before = world.valleys.painted.meadow
  world.point_at(8, 5, false)
  world.run(1, :paused)
  world.point_at(15, -6, true)
  world.run(1, :paused)
  expect world.valleys.painted.meadow == before
}

test "a year is painted from the first dab that lands on the slope" {
  var world = World()
  world.point_at(8, 5, false)
  world.run(1)
  world.point_at(15, -6, true)
  world.run(1)
  expect world.valleys.alone is none

  world.grant(:stop_pointing)
  unpainted = world.valleys.painted
  world.point_at(8, 5, true)
  expect world.valleys.alone?.valley == unpainted and world.valleys.painted != unpainted
}

test "a dab two columns below the valley's foot changes nothing, and doesn't paint the year" {
  var world = wound_to(0), untouched = wound_to(0)
  world.click(:snow, -2, 6)
  expect world.valleys == untouched.valleys
}

test "a Wipe that's held down as the days pass doesn't paint the year, or bring any ghost" {
  var world = World(), untouched = World()
  world.grant(:load_brush(:wipe))
  for column in [8.5, 19.5, 26.5] {
    world.point_at(F32(column), 6.5, true)
    world.run(1, :fast)
    untouched.run(1, :fast)
  }

  expect world.valleys == untouched.valleys and world.painting.ghosts.poses(_ => true) == []
}

test "late snow that's held from February into March is in neither year's left-alone valley" {
  set_time_limit(4m)
  var world = World(), unpainted = World().valleys
  pass_until(edit world.valleys, 1, 3560)
  pass_until(edit unpainted, 2, 0)
  world.grant(:wind_to(15))
  world.grant(:load_brush(:snow))
  world.point_at(8.5, 6.5, true)
  while world.valleys.painted.year == 1 { world.step(:gentle) }

  entry = world.valleys.almanac.entries[0]
  expect entry.alone == unpainted.almanac.entries[0].herds
  expect world.valleys.painted.herds != unpainted.painted.herds

  alone = copy world.valleys.alone else panic("the new year is painted from its first dab")
  expect alone.since == 0 and alone.valley.herds == world.valleys.painted.herds
  expect alone.valley.meadow == unpainted.painted.meadow
  expect world.valleys.painted.meadow.at(spot(8, 6)).snow
    == alone.valley.meadow.at(spot(8, 6)).snow + 100

  // The old year's ghosts don't glide over to become the new one's.
  expect world.painting.ghosts.poses(_ => true).map(pose => pose.site)
    == world.painting.troupe.poses.values().map(pose => pose.site)
}

// How far a dab reaches

test "late snow from just off the slope only reaches its edge, and thinly" {
  expect snow_from_one_dab(8, -2, 15) == [(7, 0, 9), (8, 0, 44), (9, 0, 9)]
  expect snow_from_one_dab(8, 13, 15) == [(7, 11, 9), (8, 11, 44), (9, 11, 9)]
  expect snow_from_one_dab(8, -1, 15)
    == [(7, 0, 51), (8, 0, 86), (9, 0, 51), (7, 1, 9), (8, 1, 44), (9, 1, 9)]
  expect snow_from_one_dab(-1, 6, 0) == [(0, 4, 9), (0, 5, 51), (0, 6, 65), (0, 7, 51), (0, 8, 9)]
}

test "Wipe from two rows above a wall takes off its top row alone" {
  var world = wound_to(15)
  for row in [0, 2, 4] {
    for _ in 0..10 { world.click(:snow, 7, row) }
  }

  world.click(:wipe, 7, -2)
  meadow = world.valleys.painted.meadow
  expect [0, 1, 2].map(row => [6, 7, 8].map(column => Int(meadow.at(spot(column, row)).snow)))
    == [[0, 0, 0], [1020, 1720, 1020], [830, 1880, 830]]
}

test "Wipe from two rows below the slope puts back the snow of its bottom row alone" {
  var world = wound_to(40)
  for _ in 0..5 { world.click(:sunshine, 40, 10) }
  world.click(:wipe, 40, 13)
  meadow = world.valleys.painted.meadow
  expect [39, 40, 41].map(column => meadow.at(spot(column, 11)).snow) == [1000, 1000, 1000]
  expect [8, 9, 10].map(row => meadow.at(spot(40, row)).snow) == [760, 530, 450]
}

test "every brush is centered where it's pointed, all round the slope's edges and beyond" {
  set_time_limit(10m)
  brush = each(Brush.sunshine, :snow, :wipe)
  (first_column, last_column) = each((-2, 2), (48, 48), (93, 97))

  // A tall painting shows all of these rows. Under fresh snow, every brush leaves a mark.
  var fresh = World()
  fresh.resize(400, 800)
  fresh.grant(:wind_to(F32(first_column)))
  fresh.run(2, :paused)
  var snowy = copy fresh
  dab_all_over(edit snowy.valleys, :snow, 0, 95)

  for column in first_column..=last_column {
    for row in -4..=15 {
      var world = copy snowy
      world.click(brush, column, row)
      for at in spots_in(0, 95) {
        (was, percent) = (snowy.valleys.painted.meadow.at(at), strength_at(at, column, row))
        now = world.valleys.painted.meadow.at(at)
        expect if percent == 0 {
          now == was
        } else {
          now.snow == match brush {
            :sunshine => was.snow - 110 * percent / 100
            :snow => min(was.snow + percent, 3000)
            :wipe => fresh.valleys.painted.meadow.at(at).snow
          }
        }
      }

      // One that reaches no patch leaves no stitch, and doesn't paint the year.
      world = copy fresh
      world.click(brush, column, row)
      lands = brush != :wipe and spots_in(0, 95).any(at => strength_at(at, column, row) > 0)
      expect (world.valleys.alone is not none) == lands
      expect (world.valleys.margin != fresh.valleys.margin) == lands
    }
  }
}

// Strokes

test "one quick stroke of snow from above the slope to below it leaves an unbroken drift" {
  var world = if each(false, true) { wound_to(15) } else { World() }
  (top, bottom) = each((-1.0, 13.0), (-1.5, 13.5))
  world.grant(:load_brush(:snow))
  world.point_at(8.5, F32(top), true)
  world.point_at(8.5, F32(bottom), true)
  meadow = world.valleys.painted.meadow
  expect spots_in(8, 8).all(at => meadow.at(at).is_drift() and not meadow.at(at).is_passable())
  expect spots_in(10, 10).all(at => meadow.at(at).snow == 0)
}

test "one quick stroke of Wipe takes a drift off, but not by hovering or from the sky" {
  var world = World()
  before = world.valleys.painted

  // The view would otherwise glide after Madder, and take the brush with it.
  world.grant(:wind_to(15))
  world.grant(:load_brush(:snow))
  world.point_at(8.5, -1, true)
  world.point_at(8.5, 13, true)
  painted = world.valleys

  world.grant(:load_brush(:wipe))
  world.point_at(8.5, 5, false)
  world.run(1, :paused)
  world.point_at(8.5, -6, true)
  world.run(1, :paused)
  expect world.valleys == painted

  world.point_at(8.5, 13, true)
  expect world.valleys.painted == before and world.valleys.alone == painted.alone
}

test "late snow that's dragged out past the window's side stops at the painting's edge" {
  var world = wound_to(30)
  world.grant(:load_brush(:snow))
  world.point_in_window(60, 380, true)
  world.point_in_window(-280, 380, true)
  for _ in 0..30 { world.step(:paused) }
  world.point_in_window(-280, 380, false)

  expect world.snow_added().map(patch => patch.0).min() == 14
  expect world.snow_added().any(patch => patch.0 == 15)
  valley = world.valleys.painted
  expect not valley.herd(:indigo).elk[0].forager.is_snowed_in(valley.meadow)
}

test "late snow that leaves by the uphill side and comes back lower down stops at that edge" {
  var world = wound_to(30)
  world.grant(:load_brush(:snow))
  world.point_in_window(880, 250, true)
  world.point_in_window(1500, 250, true)
  world.run(1, :paused)
  world.point_in_window(1500, 380, true)
  world.point_in_window(880, 380, true)

  expect world.snow_added().map(patch => patch.0).max() == 45
  expect world.snow_added().all(patch => patch.2 > 0)
}

test "a stroke that leaves by the sky, and goes down beside the slope, doesn't paint the year" {
  var world = wound_to(30)
  before = world.valleys
  for (x, y) in [(60, 90), (-40, 90), (-40, 380)] {
    world.point_in_window(F32(x), F32(y), true)
    world.run(1, :paused)
  }

  world.point_in_window(-40, 380, false)
  expect world.valleys == before
}

test "a brush that's held outside the painting, on any side, has no ring and does nothing" {
  brush = each(Brush.sunshine, :snow, :wipe)
  var world = wound_to(30)

  // This painting is so low that the slope runs off its top and its bottom.
  world.resize(1200, 100)
  dab_all_over(edit world.valleys, :snow, 0, 95)
  world.run(1, :paused)
  before = world.valleys
  world.grant(:load_brush(brush))
  for uv in [vec2(-0.001, 0.8), vec2(1.001, 0.2), vec2(0.5, -0.001), vec2(0.5, 1.001)] {
    world.grant(:point(Pointer { uv, is_pressed: true }))
    world.run(1, :paused)
    expect world.valleys == before and world.attention().ring is none
    world.grant(:stop_pointing)

    // On the edge itself, where the keys can aim it, it works.
    var on_edge = copy world
    on_edge.grant(:point(Pointer { uv: uv.map(part => part.clamp(0, 1)), is_pressed: true }))
    expect on_edge.valleys != before and on_edge.attention().ring is not none
  }
}

test "wherever a stroke goes, it covers all of its way in the painting, and reaches nothing else" (
  moves: [Move; 5],
) {
  set_time_limit(10m)
  var world = wound_to(30), from = moves[0].uv()
  world.grant(:load_brush(:snow))
  unpainted = world.valleys.painted.meadow
  var crossed = List<Vec2>()
  for move in moves {
    before = world.valleys.painted.meadow
    world.grant(:point(Pointer { uv: move.uv(), is_pressed: true }))
    if move.is_held { world.step(:paused) }
    sites = world.sites_between(from, move.uv())
    for at in spots_in(0, 95) {
      if world.valleys.painted.meadow.at(at) == before.at(at) { continue }
      expect sites.any(site => is_within(at, site, 1.55, 2.55))
    }

    crossed.append(sites)
    from = move.uv()
  }

  for at in spots_in(14, 45).filter(at => crossed.any(site => is_within(at, site, 0.5, 0.5))) {
    expect world.valleys.painted.meadow.at(at).snow > unpainted.at(at).snow
  }
}

// The view and the ghosts

test "with two of Madder buried at the summit, the view goes home with the other seven" {
  set_time_limit(10m)
  (window, speed) = (each(laptop, phone), each(Speed.gentle, :fast))
  var world = World()
  world.resize(window.0, window.1)
  pass_until(edit world.valleys, 1, 2560)
  world.run(10, :paused)
  dab_often(edit world.valleys, 120, :snow, spot(94, 10))

  // It's November 24.
  world.expect_herd_kept_until(1, 3280, speed)
  madder = copy world.valleys.painted.herd(:madder)
  at_home = madder.elk.filter(elk => elk.forager.at.column < 15).map(elk => elk.number)
  expect at_home.size == 7 and madder.elk.count(elk => elk.forager.at.column == 94) == 2
  leader = madder.leader(world.valleys.painted.meadow)?.number else panic("Madder has elk")
  expect world.followed_in_view().has(leader)
  if window == laptop { expect world.followed_in_view() == at_home }

  world.expect_herd_kept_until(2, 2400, speed)
}

test "the chosen herd's ghosts walk on past the wall, and the card and the view ignore them" {
  set_time_limit(4m)
  var world = World()
  world.run(1, :paused)
  expect world.ghosts() == []

  paint_wall_until(edit world.valleys, 1500)
  world.run(10, :paused)
  ghosts = world.ghosts()
  expect ghosts.size == 9 and ghosts.all(pose => 54 <= pose.site.x < 59)
  expect world.painting.ghosts.poses(_ => true).size == 25
  expect world.reel.center.is_near(28.5, 0.1)

  world.grant(:wind_to(56))
  world.run(1, :paused)
  for ghost in ghosts {
    world.point_at(ghost.site.x, ghost.site.y - 1, false)
    expect world.field_notes() is none
  }

  world.grant(:follow(:saffron))
  expect world.ghosts().size == 7
  world.grant(:show_ghosts(false))
  expect world.ghosts() == []

  world.grant(:show_ghosts(true))
  pass_until(edit world.valleys, 2, 0)
  world.step(:paused)
  expect world.painting.ghosts.poses(_ => true) == []
}
