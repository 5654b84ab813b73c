// The long painting, drawn from far to near.
import browser
import gpu
import graphics { Frame }
import shading { black, transparent }
import ../rules/valley { Valley }
import ./cover { Cover }
import ./elk_figure
import ./ground
import ./puppets { Troupe }
import ./sky
import ./stage { Stage }

// What the painting keeps from frame to frame, so that it can move smoothly between ticks.
pub type Painting { covers: List<Cover>, pub readonly troupe: Troupe }

pub fn Painting.new(valley: Valley) -> Painting {
  Painting { covers: valley.meadow.patches.map(patch => Cover.of(patch)), troupe: Troupe(valley) }
}

// `phase` is how much of the present tick has passed.
pub fn Painting.follow(edit self, valley: Valley, phase: F32) {
  cover.follow(edit @covers, valley.meadow)
  @troupe.follow(valley, phase)
}

pub fn Painting.draw(self, canvas: HTMLCanvasElement, stage: Stage) {
  var frame = Frame.new(canvas)
  covers = cover.render(edit frame, @covers)
  frame.render_to_screen(black, (edit pass) => {
    pass.camera = stage.camera()
    sky.draw(edit pass, stage)
    pass.fill_with_alpha(
      :alpha,
      pixel => ground.color_at(pixel.position_2d(), stage, covers) else transparent,
    )
    pass.draw_quads(
      gpu.Buffer.of(@troupe.poses.values().sorted_by(pose => pose.site.y)),
      :premultiplied,
      pose => elk_figure.quad(pose),
      (pixel, pose) => elk_figure.color_at(pose, pixel.position_2d(), stage),
    )
  })
}
