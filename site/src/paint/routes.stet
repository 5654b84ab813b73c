// The route that a herd's elder remembers, sewn onto the painting, with a pennant at each stopover.
import gpu
import graphics { RenderPass }
import shading { Quad, Rgb, Rgba, Vec2, abs, sin, srgb, transparent, vec2 }
import ../rules/herd { Herd }
import ../rules/meadow { Meadow }
import ../rules/memory { Stopover }
import ../rules/patch { Patch }
import ../rules/terrain
import ../rules/trail
import ./dyes
import ./shapes { limb }
import ./stage { Stage, coat, middle_of, place_of }

const pole = srgb(0x3c2a20)

data Dash { from: Vec2, to: Vec2 }

pub type Route { color: Rgb, stopovers: List<Stopover>, dashes: List<Dash> }

pub fn Route.of(herd: Herd) -> Route {
  stopovers = remembered_by(herd)
  Route { color: dyes.color_of(herd.dye), dashes: sew(stopovers), stopovers }
}

// Sewing takes a while, so it's only done again when the route has changed.
pub fn Route.follow(edit self, herd: Herd) {
  if remembered_by(herd) != @stopovers { self = Route.of(herd) }
}

fn remembered_by(herd: Herd) -> List<Stopover> { herd.elder()?.memory.route else [] }

// The dashes go round lakes and crags, as the herd would if there were no snow.
fn sew(stopovers: [Stopover]) -> List<Dash> {
  bare = Meadow(spot => Patch(terrain.ground_at(spot), 0))
  var spot = stopovers.first()?.at else return []
  var places: List<Vec2> = [place_of(middle_of(spot))]
  for stopover in stopovers {
    while trail.find(bare, spot, stopover.at) is some(way) {
      spot = way.first_step
      places.push(place_of(middle_of(spot)))
    }
  }

  List.filled_by((places.size - 1) * 3, k => {
    (from, to, along) = (places[k / 3], places[k / 3 + 1], F32(k % 3) / 3)
    Dash { from: from.mix(to, along + 0.09), to: from.mix(to, along + 0.24) }
  })
}

pub fn Route.draw_dashes(self, edit pass: RenderPass, stage: Stage) {
  color = @color
  pass.draw_quads(
    gpu.Buffer.of(@dashes),
    :alpha,
    dash => Quad.stroke(dash.from, dash.to, 0.06),
    (pixel, dash) => {
      color.with_alpha(
        stage.pixel_share(limb(pixel.position_2d(), dash.from, dash.to, 0.022, 0.022)) * 0.85
      )
    },
  )
}

pub fn Route.draw_pennants(self, edit pass: RenderPass, stage: Stage) {
  color = @color
  pass.draw_quads(
    gpu.Buffer.of(@stopovers.map(stopover => place_of(middle_of(stopover.at)))),
    :premultiplied,
    foot => Quad.square(foot + vec2(0.2, -0.45), 0.55),
    (pixel, foot) => pennant(pixel.position_2d() - foot, color, stage),
  )
}

fn pennant(at: Vec2, color: Rgb, stage: Stage) -> Rgba {
  flutter = sin(at.x * 11 - stage.time * 5)
  cloth = max(abs(at.y + 0.72 + flutter * at.x * 0.08) - 0.16 + at.x * 0.28, -at.x)
  flown = coat(transparent, color * (0.9 + flutter * 0.1), stage.pixel_share(cloth))
  coat(flown, pole, stage.pixel_share(limb(at, Vec2.zero(), vec2(0, -0.92), 0.02, 0.016)))
}
