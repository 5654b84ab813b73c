// The woven strip. Each herd has a band of diamonds, which are full where it ate well and thin
// where it didn't. The ground behind them says whether it was early, in step or late.
import browser
import gpu
import graphics { Frame }
import shading {
  Camera2d, Quad, Rgb, Rgba, Vec2, abs, black, floor, fract, noise, sin, smoothstep, srgb, vec2,
}
import ../rules/band { Timing }
import ../rules/herd { Herd }
import ./dyes

// The strip is measured in stitches, and a pick is one stitch wide.
const band_stitches: F32 = 11
const diamond_stitches = 10
const room_for_shuttle = 10

const undyed = srgb(0xf2e6c8)
const loom_shadow = srgb(0x1a100c)
const shuttle_wood = srgb(0xd9a860)

// style.css has the same colors, for the legend.
const early_wool = srgb(0xcfe0f2)
const in_step_wool = srgb(0x86b548)
const late_wool = srgb(0x80603c)
const resting_wool = srgb(0x383040)

// One pick of one band. `spread` is how many stitches its diamond covers from the middle outward.
data Yarn { center: Vec2, spread: F32, dye: Rgb, ground: Rgb }

pub fn draw(canvas: HTMLCanvasElement, herds: [Herd], time: F32) {
  frame = Frame.new(canvas)
  height = band_stitches * F32(herds.size)
  size = vec2(height * F32(frame.width) / F32(frame.height), height)
  room = max(size.x.to_int_clamped() - room_for_shuttle, 1)
  yarns = herds.flat_map(herd => yarns_of(herd, room))
  shuttle = vec2(F32(yarns.size / herds.size) + 2.5, height * (0.5 + sin(time * 2.1) * 0.26))

  frame.render_to_screen(black, (edit pass) => {
    pass.camera = Camera2d { top_left: Vec2.zero(), size }
    pass.fill(pixel => warp_color(pixel.position_2d()))
    pass.draw_quads(
      gpu.Buffer.of(yarns),
      :alpha,
      yarn => Quad.rectangle(yarn.center, vec2(1, band_stitches), 0),
      (pixel, yarn) => yarn.color_at(pixel.position_2d()).opaque(),
    )
    pass.draw_quads(
      gpu.Buffer.of([shuttle]),
      :alpha,
      center => Quad.rectangle(center, vec2(3.4, 16), 0),
      (pixel, _) => shuttle_color(pixel.uv * 2 - 1),
    )
  })
}

// The latest picks that there's room for.
fn yarns_of(herd: Herd, room: Int) -> List<Yarn> {
  picks = herd.band.picks[max(herd.band.picks.size - room, 0)..]
  List.filled_by(picks.size, k => {
    from_point =
      ((herd.band.woven - picks.size + k) % diamond_stitches - diamond_stitches / 2).abs()
    Yarn {
      center: vec2(F32(k) + 0.5, (F32(Int(herd.dye)) + 0.5) * band_stitches),
      spread: F32((picks[k].freshness + 10) / 20 - from_point),
      dye: dyes.color_of(herd.dye),
      ground: wool_for(picks[k].timing),
    }
  })
}

table wool_for(timing: Timing) -> Rgb {
  :early   => early_wool
  :in_step => in_step_wool
  :late    => late_wool
  :resting => resting_wool
}

// The fullest diamonds earn a pale eye.
fn Yarn.color_at(self, at: Vec2) -> Rgb {
  from_middle = abs(floor(at.y - @center.y + 0.5))
  depth = @spread - from_middle
  var wool = if depth > 3.5 { undyed } else if depth > 0.5 { @dye } else { @ground }
  if from_middle > 4.5 { wool = @dye * 0.12 }

  in_stitch = at.map(fract) - 0.5
  wool * (1.08 - in_stitch.x * in_stitch.x * 1.9 - in_stitch.y * in_stitch.y * 0.9)
    * (0.85 + noise(at * vec2(1, 0.4)) * 0.25)
}

fn warp_color(at: Vec2) -> Rgb {
  thread = smoothstep(0.35, 0, abs(fract(at.y / 1.5) - 0.5))
  loom_shadow.mix(undyed, thread * thread * (0.08 + noise(at * vec2(0.05, 1)) * 0.1))
}

fn shuttle_color(at: Vec2) -> Rgba {
  hull = abs(at.x) - (1 - at.y * at.y)
  bobbin = smoothstep(1, 0.8, (at / vec2(0.5, 0.45)).length())
  (shuttle_wood * (0.8 - at.x * 0.3)).mix(in_step_wool, bobbin)
    .with_alpha(smoothstep(0, -0.15, hull))
}
