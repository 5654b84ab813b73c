// The long painting, drawn from far to near.
import browser
import graphics { Frame }
import shading { black, transparent }
import ../rules/valley { Valley }
import ./cover { Cover }
import ./ground
import ./sky
import ./stage { Stage }

// What the painting keeps from frame to frame, so that it can move smoothly between ticks.
pub type Painting { covers: List<Cover> }

pub fn Painting.new(valley: Valley) -> Painting {
  Painting { covers: valley.meadow.patches.map(patch => Cover.of(patch)) }
}

pub fn Painting.follow(edit self, valley: Valley) { cover.follow(edit @covers, valley.meadow) }

pub fn Painting.draw(self, canvas: HTMLCanvasElement, stage: Stage) {
  var frame = Frame.new(canvas)
  covers = cover.render(edit frame, @covers)
  frame.render_to_screen(black, (edit pass) => {
    pass.camera = stage.camera()
    sky.draw(edit pass, stage)
    pass.fill_with_alpha(
      :alpha,
      pixel => ground.color_at(pixel.position_2d(), stage, covers) else transparent,
    )
  })
}
