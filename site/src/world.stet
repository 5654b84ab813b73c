// The valley as the viewer has it: running in real time, with part of its painting in view and a
// brush held over it.
import shading { Vec2, vec2 }
import ./field_notes { FieldNotes }
import ./paint/painting { Attention, Painting }
import ./paint/puppets { ElkId }
import ./paint/sparkles { Ring }
import ./paint/stage { Stage, dab_center_at, site_at, view_size }
import ./reel { Reel }
import ./rules/brush { Brush }
import ./rules/herd { Dye }
import ./rules/laws
import ./rules/meadow { is_no_younger }
import ./rules/valleys { Valleys }
import ./stroke { Pointer, is_in_view }

pub const steps_per_second = 60
const phases_per_tick = 6

// The show opens in April, when there's already some green to see.
const opening_tick = 560

pub table Speed | phases_per_step: Int {
  paused        | 0
  gentle        | 1
  fast          | 4
}

pub type Request =
  | wind_by(F32)
  | wind_to(F32)
  | follow(Dye)
  | load_brush(Brush)
  | point(Pointer)
  | stop_pointing
  | watch_next
  | stop_watching
  | show_ghosts(Bool)

pub type World {
  pub readonly valleys: Valleys,
  pub readonly painting: Painting,
  pub readonly reel: Reel = Reel(),
  brush: Brush = :sunshine,
  pointer: Pointer? = none,
  watched: ElkId? = none,
  shows_ghosts: Bool = true,
  canvas_size: Vec2 = vec2(1200, 500),
  steps: Int = 0,
  phase: Int = 0,
}
  claim 0 <= @phase < phases_per_tick

pub fn World.new() -> World {
  var valleys = Valleys()
  for _ in 0..opening_tick { valleys.pass_tick() }
  World { painting: Painting(valleys.painted), valleys }
}

// The size is in pixels.
pub fn World.resize(edit self, width: Int, height: Int) {
  claim identical(@valleys, old @valleys)

  @canvas_size = vec2(F32(max(width, 1)), F32(max(height, 1)))
}

spec fn World.is_pointer_pressed(self) -> Bool { @pointer is some(pointer) and pointer.is_pressed }

pub fn World.grant(edit self, request: Request) {
  claim laws.is_only_painted(@valleys.painted, old @valleys.painted)
  claim laws.is_spared_by_brush(@valleys, old @valleys)

  // Nothing but a pressed brush changes the valley at all.
  claim identical(@valleys, old @valleys) or request is :point(pointer) and pointer.is_pressed
  claim @is_pointer_pressed() == match request {
    :point(pointer) => pointer.is_pressed
    :stop_pointing => false
    else => old @is_pointer_pressed()
  }

  match request {
    :wind_by(columns) => @reel.wind_by(columns)
    :wind_to(column) => @reel.wind_to(column)
    :follow(dye) => @reel.follow(dye)
    :load_brush(chosen) => @brush = chosen
    :point(pointer) => @move_pointer(pointer)
    :stop_pointing => @pointer = none
    :watch_next => @watched = @next_to_watch()
    :stop_watching => @watched = none
    :show_ghosts(is_shown) => @shows_ghosts = is_shown
  }
}

// The elk of the chosen herd take turns, and after the last comes none.
fn World.next_to_watch(self) -> ElkId? {
  dye = @reel.herd
  latest = if @watched is some(id) and id.dye == dye { id.number } else { -1 }
  next = try @valleys.painted.herd(dye).elk.first_where(elk => elk.number > latest)
  ElkId { dye, number: next.number }
}

// An elk is watched until the pointer next moves, so it can walk off and still be watched.
fn World.elk_under(self, pointer: Pointer) -> ElkId? {
  if pointer.is_pressed { none } else { @painting.troupe.elk_at(@stage().place_at(pointer.uv)) }
}

fn World.move_pointer(edit self, pointer: Pointer) {
  dabs = stroke.dabs_between(@pointer, pointer, @stage().size)
  (@pointer, @watched) = (pointer, @elk_under(pointer))
  for uv in dabs { @dab(uv) }
}

fn World.dab(edit self, uv: Vec2) {
  // No brush does anything where it can't be seen.
  proved require is_in_view(uv)
  claim if old @brush == :wipe { Valleys.dab never called } else { Valleys.wipe never called }

  place = @stage().place_at(uv)
  if @brush.paint is some(paint) { @painting.add_sparkle(place, paint) }
  center = dab_center_at(site_at(place)) else return
  if @brush.paint is some(paint) { @valleys.dab(paint, center) } else { @valleys.wipe(center) }
}

// The brush and the crank still work while the valley is paused.
pub fn World.step(edit self, speed: Speed) {
  // A step is one tick of the valley if that's due, and otherwise none.
  spec is_due = old @phase + speed.phases_per_step >= 6
  spec was = old @valleys.painted
  claim if is_due {
    laws.valley_has_ticked(@valleys.painted, was)
  } else {
    laws.is_only_painted(@valleys.painted, was)
  }

  // The brush may be down, and the valley left alone is none the wiser.
  claim if is_due {
    laws.left_alone_has_ticked(@valleys, old @valleys)
  } else {
    laws.is_spared_by_brush(@valleys, old @valleys)
  }

  claim @phase == (old @phase + speed.phases_per_step) % 6
  claim if speed == :paused { identical(@valleys.painted.herds, was.herds) }

  // Unless the brush is down, the meadow only changes by the weather and the elk's bites.
  claim @is_pointer_pressed() == old @is_pointer_pressed()
  claim if not @is_pointer_pressed() and not is_due { identical(@valleys, old @valleys) }
  claim if not @is_pointer_pressed() and is_due and not laws.is_last_tick(was.tick) {
    identical(@valleys.painted.meadow, laws.grazed_by_herds(was.after_weather(), was.herds))
  }

  // Whatever the tick is, no grass is younger within a year.
  claim if @valleys.painted.year == was.year { is_no_younger(@valleys.painted.meadow, was.meadow) }

  @steps += 1
  @phase += speed.phases_per_step
  if @phase >= phases_per_tick {
    @phase -= phases_per_tick
    @valleys.pass_tick()
  }

  if @pointer is some(pointer) and pointer.is_pressed_in_view() { @dab(pointer.uv) }
  @reel.step(@valleys.painted, @stage().size.x)
  @painting.follow(@valleys, F32(@phase) / F32(phases_per_tick))
}

pub fn World.attention(self) -> Attention {
  Attention { ring: @ring(), herd: @reel.herd, elk: @watched, shows_ghosts: @shows_ghosts }
}

fn World.ring(self) -> Ring? {
  pointer = try @pointer
  if not is_in_view(pointer.uv) { return none }
  Ring { place: @stage().place_at(pointer.uv), paint: @brush.paint, is_pressed: pointer.is_pressed }
}

pub fn World.field_notes(self) -> FieldNotes? {
  id = try @watched
  herd = @valleys.painted.herd(id.dye)
  watched = try herd.elk.first_where(elk => elk.number == id.number)
  FieldNotes.of(watched, herd, @valleys.painted.meadow)
}

pub fn World.stage(self) -> Stage {
  size = view_size(@canvas_size.x / @canvas_size.y)
  Stage {
    center: @reel.center,
    size,
    pixel: size.y / @canvas_size.y,
    time: F32(@steps) / F32(steps_per_second),
    tick: F32(@valleys.painted.tick),
  }
}
