// Runs the show: passes on what the viewer asks for, steps the world, and draws each frame.
import browser
import gpu
import graphics
import ../narrator { Narrator }
import ../paint/weaving { MonthStart }
import ../report { Report }
import ../rules/almanac { Entry }
import ../world { World, steps_per_second }
import ./captions
import ./controls

const step_seconds = 1.0 / F64(steps_per_second)

pub type Screen = painting | overview | strip

var canvases: Map<Screen, HTMLCanvasElement> = Map()
pub var has_gpu: Bool? = none
pub var latest = Report {}
pub var months: List<MonthStart> = []

// It's kept out of the report, which is made afresh for every frame.
pub var almanac: List<Entry> = []

pub fn mount(screen: Screen, canvas: HTMLCanvasElement) { @canvases[screen] = canvas }

// A browser may take its GPU away, as after a long sleep, and then have none for a while.
task find_gpu {
  loop {
    @has_gpu = await gpu.start()
    if @has_gpu == true {
      await gpu.lost()
      @has_gpu = none
    }

    await sleep(2s)
  }
}

task play {
  // Starting over would make the grass younger.
  claim before World.new() { World.new never called }

  var world = World(), narrator = Narrator()
  var last_frame = await Window.next_frame(), unspent = step_seconds / 4.0
  loop {
    if @latest.year != world.valleys.painted.year { @almanac = world.valleys.almanac.entries }
    @latest = Report.of(world)
    now = await Window.next_frame()

    // Steps are all the same length. A hidden tab gets no frames, so the gap is limited.
    unspent = min(unspent + (now - last_frame) / 1000.0, 6.25 * step_seconds)
    last_frame = now
    for request in controls.take_requests() {
      is_pointing_blind = @has_gpu != true and request is :point(_)
      world.grant(if is_pointing_blind { :stop_pointing } else { request })
    }

    if @has_gpu != true { continue }

    while unspent >= step_seconds {
      world.step(controls.speed)
      unspent -= step_seconds
    }

    // Its lines are hidden while a booklet is open, so it keeps them until they can be read.
    if controls.booklet is none {
      for line in narrator.news(world.valleys) { captions.say(line) }
    }

    for screen, canvas in @canvases { draw(edit world, screen, canvas) }
  }
}

fn draw(edit world: World, screen: Screen, canvas: HTMLCanvasElement) {
  graphics.resize_to_display(canvas, most_pixels: 3_000_000)
  match screen {
    :painting => {
      world.resize(canvas.width, canvas.height)
      world.painting.draw(canvas, world.stage(), world.attention())
    }
    :strip => {
      weaving.draw(canvas, world.valleys.painted.herds, world.valleys.margin, world.stage().time)
      @months = weaving.months_on(canvas, world.valleys.margin)
    }
    :overview => world.painting.draw_overview(canvas, world.stage(), world.attention())
  }
}
