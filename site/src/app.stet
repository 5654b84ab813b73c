// The page: it steps the world 60 times a second, and draws it on each frame.
import browser
import gpu
import graphics
import ./world { World, steps_per_second }

const step_seconds = 1.0 / F64(steps_per_second)

var screen: HTMLCanvasElement? = none
var has_gpu: Bool? = none

// A browser may take its GPU away, as after a long sleep, and then have none for a while.
task find_gpu {
  loop {
    @has_gpu = await gpu.start()
    if @has_gpu == true {
      await gpu.lost()
      @has_gpu = none
    }

    await sleep(2s)
  }
}

task play {
  run while @has_gpu == true and @screen is some(canvas)

  var world = World()
  var last_frame = await Window.next_frame(), unspent = step_seconds / 4.0
  loop {
    now = await Window.next_frame()

    // Steps are all the same length. A hidden tab gets no frames, so the gap is limited.
    unspent = min(unspent + (now - last_frame) / 1000.0, 6.25 * step_seconds)
    last_frame = now
    graphics.resize_to_display(canvas)
    world.resize(canvas.width, canvas.height)
    while unspent >= step_seconds {
      world.step()
      unspent -= step_seconds
    }

    world.painting.draw(canvas, world.stage())
  }
}

view Page() {
  <main>
    <canvas
      class="painting"
      role="img"
      aria-label="A painted valley in spring"
      on.mount={@screen = element}
    ></canvas>
    if @has_gpu == false { <p>"This page needs WebGPU."</p> }
  </main>
}
