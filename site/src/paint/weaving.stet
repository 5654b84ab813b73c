// The woven strip. Each herd has a band of diamonds, which are full where it ate well and thin
// where it didn't. The ground behind them says whether it was early, in step or late. A thread
// under it says the same of the herd left alone, and the margin above has a stitch wherever a brush
// landed.
import browser
import gpu
import graphics { Frame }
import shading {
  Camera2d, Quad, Rgb, Rgba, Vec2, abs, black, floor, fract, noise, sin, smoothstep, srgb, vec2,
}
import ../rules/band { Timing }
import ../rules/calendar { Month }
import ../rules/herd { Dye, Herd }
import ../rules/margin { Margin, Mark }
import ./dyes

// The strip is measured in squares of its weave, and a pick is one square wide. Each band has one
// more row for its thread. style.css lines the labels up by these heights.
const margin_squares: F32 = 4
const band_squares: F32 = 11
const diamond_squares = 10
const room_for_shuttle = 10

const undyed = srgb(0xf2e6c8)
const loom_shadow = srgb(0x1a100c)
const shuttle_wood = srgb(0xd9a860)

// style.css has the same colors, for the legend.
const early_wool = srgb(0xcfe0f2)
const in_step_wool = srgb(0x86b548)
const late_wool = srgb(0x80603c)
const resting_wool = srgb(0x383040)
const gold_floss = srgb(0xffc830)
const white_floss = srgb(0xffffff)

// One pick of one band. `spread` is how many squares its diamond covers from the middle outward.
data Yarn { center: Vec2, spread: F32, dye: Rgb, ground: Rgb }

// A left-alone herd's thread across one pick, or a stitch that a brush left.
data Floss { center: Vec2, height: F32, color: Rgb }

// `across` is where the month's first pick begins, from 0.0 to 1.0 of the strip's width.
pub data MonthStart { year: Int, month: Month, across: F32 }

fn size_of(canvas: HTMLCanvasElement) -> Vec2 {
  height = top_of(Dye.all.size)
  vec2(height * F32(canvas.width) / F32(canvas.height), height)
}

fn top_of(band: Int) -> F32 { margin_squares + F32(band) * (band_squares + 1) }

// The marks of the latest picks that there's room for.
fn marks_within(margin: Margin, width: F32) -> [Mark] {
  room = max(width.to_int_clamped() - room_for_shuttle, 1)
  margin.marks[max(margin.marks.size - room, 0)..]
}

pub fn months_on(canvas: HTMLCanvasElement, margin: Margin) -> List<MonthStart> {
  months_within(margin, size_of(canvas).x)
}

fn months_within(margin: Margin, width: F32) -> List<MonthStart> {
  var starts = List<MonthStart>()
  for k, mark in marks_within(margin, width) {
    if mark.tick >= calendar.spring_ends { continue }
    month = Month.all.first_where(month => month.first_tick == mark.tick) else continue
    starts.push(MonthStart { year: mark.year, month, across: F32(k) / width })
  }

  starts
}

pub fn draw(canvas: HTMLCanvasElement, herds: [Herd], margin: Margin, time: F32) {
  frame = Frame.new(canvas)
  size = size_of(canvas)
  marks = marks_within(margin, size.x)
  yarns = herds.flat_map(herd => yarns_of(herd, marks.size))
  shuttle = vec2(F32(marks.size) + 2.5, size.y * (0.5 + sin(time * 2.1) * 0.26))

  frame.render_to_screen(black, (edit pass) => {
    pass.camera = Camera2d { top_left: Vec2.zero(), size }
    pass.fill(pixel => warp_color(pixel.position_2d()))
    pass.draw_quads(
      gpu.Buffer.of(yarns),
      :alpha,
      yarn => Quad.rectangle(yarn.center + vec2(0, 0.5), vec2(1, band_squares + 1), 0),
      (pixel, yarn) => yarn.color_at(pixel.position_2d()).opaque(),
    )
    pass.draw_quads(
      gpu.Buffer.of(floss_of(marks)),
      :alpha,
      floss => Quad.rectangle(floss.center, vec2(1, floss.height), 0),
      (_, floss) => floss.color.opaque(),
    )
    pass.draw_quads(
      gpu.Buffer.of([shuttle]),
      :alpha,
      center => Quad.rectangle(center, vec2(3.4, 16), 0),
      (pixel, _) => shuttle_color(pixel.uv * 2 - 1),
    )
  })
}

fn yarns_of(herd: Herd, latest: Int) -> List<Yarn> {
  picks = herd.band.picks[herd.band.picks.size - latest..]
  List.filled_by(picks.size, k => {
    from_point = ((herd.band.woven - picks.size + k) % diamond_squares - diamond_squares / 2).abs()
    Yarn {
      center: vec2(F32(k) + 0.5, top_of(Int(herd.dye)) + band_squares / 2),
      spread: F32((picks[k].freshness + 10) / 20 - from_point),
      dye: dyes.color_of(herd.dye),
      ground: wool_for(picks[k].timing),
    }
  })
}

fn floss_of(marks: [Mark]) -> List<Floss> {
  var floss = List<Floss>()
  for k, mark in marks {
    x = F32(k) + 0.5
    if mark.stitches.sunshine {
      floss.push(Floss { center: vec2(x, 1), height: 1.7, color: gold_floss })
    }

    if mark.stitches.snow {
      floss.push(Floss { center: vec2(x, 3), height: 1.7, color: white_floss })
    }

    // Brown wool needs a darker ground than the band's own edge.
    for band, timing in mark.threads {
      center = vec2(x, top_of(band) + band_squares)
      floss.push(Floss { center, height: 2, color: black })
      floss.push(Floss { center, height: 0.9, color: wool_for(timing) })
    }
  }

  floss
}

table wool_for(timing: Timing) -> Rgb {
  :early   => early_wool
  :in_step => in_step_wool
  :late    => late_wool
  :resting => resting_wool
}

// The fullest diamonds earn a pale eye.
fn Yarn.color_at(self, at: Vec2) -> Rgb {
  from_middle = abs(floor(at.y - @center.y + 0.5))
  depth = @spread - from_middle
  var wool = if depth > 3.5 { undyed } else if depth > 0.5 { @dye } else { @ground }
  if from_middle > 4.5 { wool = @dye * 0.12 }

  in_square = at.map(fract) - 0.5
  wool * (1.08 - in_square.x * in_square.x * 1.9 - in_square.y * in_square.y * 0.9)
    * (0.85 + noise(at * vec2(1, 0.4)) * 0.25)
}

fn warp_color(at: Vec2) -> Rgb {
  if at.y < margin_squares { return loom_shadow }
  warp = smoothstep(0.35, 0, abs(fract(at.y / 1.5) - 0.5))
  loom_shadow.mix(undyed, warp * warp * (0.08 + noise(at * vec2(0.05, 1)) * 0.1))
}

fn shuttle_color(at: Vec2) -> Rgba {
  hull = abs(at.x) - (1 - at.y * at.y)
  bobbin = smoothstep(1, 0.8, (at / vec2(0.5, 0.45)).length())
  (shuttle_wood * (0.8 - at.x * 0.3)).mix(in_step_wool, bobbin)
    .with_alpha(smoothstep(0, -0.15, hull))
}
