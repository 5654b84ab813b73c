// The page is a little theater: a painting on rolls, with its crank, its map and a loom below.
import browser
import widgets/tooltips
import ./page/almanac { Almanac }
import ./page/captions { Captions }
import ./page/controls
import ./page/crank { Crank }
import ./page/elk_card { ElkCard }
import ./page/guide { Guide }
import ./page/keys
import ./page/loom { Loom }
import ./page/show
import ./page/toolbar { Toolbar }
import ./rules/grid
import ./rules/valley { Valley }
import ./world { World }

// No handler or task, even one that's added later, goes round the methods that claim the rules.
claim never uses Valley.new except [World.new]
claim never uses Valley.pass_tick except [World.new, World.step]
claim never uses Valley.dab except [World.grant, World.step]
claim never uses Valley.wipe except [World.grant, World.step]

// Nor does any brush go round the one that keeps it inside the painting.
claim never uses Valley.dab except [World.dab]
claim never uses Valley.wipe except [World.dab]

view Page() {
  <main class="theater dark" on.keydown={keys.press(event)}>
    <header>
      <h1>"Following the Spring Uphill"</h1>
      <p class="date">
        <strong>"{show.latest.place}, {show.latest.date}"</strong>
        <small>"Year {show.latest.year} · {show.latest.spring}"</small>
      </p>
      <Toolbar/>
    </header>
    <Scroll/>
    <Overview/>
    <Loom/>
    <Crank center={show.latest.center}/>
    if controls.booklet == :guide { <Guide on.close={controls.close_booklet()}/> }
    if controls.booklet == :almanac {
      <Almanac entries={show.almanac} on.close={controls.close_booklet()}/>
    }
    <Captions/>
    <tooltips.Tooltips/>
  </main>
}

view Scroll() {
  <div class="scroll">
    <canvas
      class="painting"
      role="img"
      aria-label="A painted valley, where three herds of elk follow the new grass uphill"
      on.mount={show.mount(:painting, element)}
      on.pointerdown={controls.press(event)}
      on.pointermove={controls.move(event)}
      on.pointerup={controls.lift(event)}
      on.pointercancel={controls.leave(event)}
      on.pointerleave={controls.leave(event)}
      on.wheel={controls.turn_wheel(event)}
    ></canvas>
    if show.latest.notes is some(notes) { <ElkCard notes={notes}/> }
    if show.has_gpu == false { <p class="notice">"This page needs WebGPU."</p> }
  </div>
}

view Overview() {
  <div class="overview">
    <canvas aria-hidden="true" on.mount={show.mount(:overview, element)}></canvas>
    <input
      type="range"
      aria-label="Place in the valley"
      min="0"
      max={grid.columns}
      value={show.latest.column}
      on.input={controls.ask(:wind_to(F32(value)))}
    />
  </div>
}
