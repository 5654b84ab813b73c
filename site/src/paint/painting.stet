// The long painting, drawn from far to near.
import browser
import gpu
import graphics { Frame, RenderPass }
import shading { Vec2, black, transparent }
import ../rules/brush { Paint }
import ../rules/grid
import ../rules/herd { Dye }
import ../rules/valley { Valley }
import ../rules/valleys { Valleys }
import ./air
import ./cover { CoverMap, ShownMeadow }
import ./elk_figure
import ./ghosts { Ghosts }
import ./ground
import ./overview
import ./prop_figures
import ./puppets { ElkId, Pose, Troupe }
import ./rolls
import ./routes { Route }
import ./scenery { Prop }
import ./sky
import ./sparkles { Ring, Sparkles }
import ./stage { Stage }
import ./tufts { Tuft }

// What the viewer is attending to: the brush's ring, the herd whose route and ghosts show, and one
// elk.
pub data Attention { ring: Ring?, herd: Dye, elk: ElkId?, shows_ghosts: Bool }

// What the painting keeps from frame to frame. None of it is on the GPU, so it outlasts losing one.
pub type Painting {
  meadow: ShownMeadow,
  pub readonly troupe: Troupe,
  pub readonly ghosts: Ghosts = Ghosts(),
  routes: List<Route>,
  props: List<Prop>,
  tufts: List<Tuft>,
  sparkles: Sparkles = Sparkles(),
}

pub fn Painting.new(valley: Valley) -> Painting {
  Painting {
    meadow: ShownMeadow.of(valley.meadow),
    troupe: Troupe(valley),
    routes: valley.herds.map(herd => Route.of(herd)),
    props: scenery.props(),
    tufts: tufts.scatter(),
  }
}

// `phase` is how much of the present tick has passed.
pub fn Painting.follow(edit self, valleys: Valleys, phase: F32) {
  valley = valleys.painted
  @meadow.follow(valley.meadow)
  @ghosts.follow(valleys.alone, @troupe, phase)
  @troupe.follow(valley, phase)
  for index, herd in valley.herds { @routes[index].follow(herd) }
  @sparkles.step()
}

pub fn Painting.add_sparkle(edit self, place: Vec2, paint: Paint) { @sparkles.add(place, paint) }

pub fn Painting.draw(self, canvas: HTMLCanvasElement, stage: Stage, attention: Attention) {
  var frame = Frame.new(canvas)
  cover_map = @meadow.render(edit frame)
  scene = frame.render_to_texture(frame.width, frame.height, transparent, (edit pass) => {
    pass.camera = stage.camera()
    sky.draw(edit pass, stage)
    air.draw_geese(edit pass, stage)
    @draw_slope(edit pass, stage, cover_map)
    @routes[Int(attention.herd)].draw_dashes(edit pass, stage)
    for route in @routes { route.draw_pennants(edit pass, stage) }
    @draw_figures(edit pass, stage, cover_map, @cast(attention))
    air.draw_butterflies(edit pass, stage, cover_map)
    air.draw_snowfall(edit pass, stage)
    @sparkles.draw(edit pass, stage)
    if attention.ring is some(ring) { ring.draw(edit pass, stage) }
    if attention.elk is some(id) and @troupe.poses.get(id) is some(pose) {
      elk_figure.draw_marker(edit pass, pose, stage)
    }
  })

  frame.render_to_screen(
    black,
    (edit pass) => pass.fill(pixel => rolls.color_at(pixel, stage, scene)),
  )
}

pub fn Painting.draw_overview(self, canvas: HTMLCanvasElement, stage: Stage, attention: Attention) {
  rings = @ghosts.poses(_ => attention.shows_ghosts)
  overview.draw(canvas, stage, @meadow, rings + @troupe.poses.values())
}

// The elk to paint, from far to near. A ghost that stands just where an elk does is behind it.
pub fn Painting.cast(self, attention: Attention) -> List<Pose> {
  ghosts = @ghosts.poses(id => attention.shows_ghosts and id.dye == attention.herd)
  (ghosts + @troupe.poses.values()).sorted_by(pose => pose.site.y)
}

fn Painting.draw_slope(self, edit pass: RenderPass, stage: Stage, cover_map: CoverMap) {
  pass.fill_with_alpha(
    :alpha,
    pixel => ground.color_at(pixel.position_2d(), stage, cover_map) else transparent,
  )
  pass.draw_quads(
    gpu.Buffer.of(@tufts.filter(tuft => stage.shows(tuft.site))),
    :premultiplied,
    tuft => tuft.quad(),
    (pixel, tuft) => tuft.color_at(pixel.position_2d(), stage, cover_map),
  )
}

// They're drawn a row at a time, so that elk pass behind some trees and in front of others.
fn Painting.draw_figures(
  self,
  edit pass: RenderPass,
  stage: Stage,
  cover_map: CoverMap,
  poses: [Pose],
) {
  props = @props.filter(prop => stage.shows(prop.site))
  for row in 0..=grid.rows {
    pass.draw_quads(
      gpu.Buffer.of(props.filter(prop => row_of(prop.site + 0.5) == row)),
      :premultiplied,
      prop => prop_figures.quad(prop),
      (pixel, prop) => prop_figures.color_at(prop, pixel.position_2d(), stage, cover_map),
    )
    pass.draw_quads(
      gpu.Buffer.of(poses.filter(pose => row_of(pose.site) == row)),
      :premultiplied,
      pose => elk_figure.quad(pose),
      (pixel, pose) => elk_figure.color_at(pose, pixel.position_2d(), stage),
    )
  }
}

fn row_of(site: Vec2) -> Int { site.y.to_int_clamped(0, grid.rows) }
