// The program notes, which say how to read the painting and the strip.
import widgets/dialog
import widgets/shortcuts
import ./keys

pub view Guide(on.close) {
  <dialog.Dialog class="guide" aria-label="Guide" on.close={on.close()}>
    <h2 tabindex="-1" autofocus>"Spring is a place"</h2>
    <p>
      "Grass is best just after it sprouts, in the pale green band behind the melting snow. "
      "Once it flowers, it's past its best. A herd that climbs with that band has spring for months."
    </p>
    <p>
      "An elk leaves a patch when its intake falls below its own recent average, if there's a way on. "
      "Point at one to watch it decide. The elder wears a diamond, and the pennants mark the "
      "stopovers that it remembers. It learns new ones where it finds fresh grass."
    </p>
    <p>
      "A herd is led by its oldest elk that isn't snowed in, and goes by what that one remembers. "
      "So it goes on without a buried elder, which leads again as soon as it has a way on."
    </p>
    <p>
      "Sunshine melts snow and ages grass. Late snow keeps grass as young as it is, but a deep drift "
      "bars the way. Saffron is new to the valley, and could use your help."
    </p>
    <p>
      "In the woven strip, fuller diamonds mean fresher grass. A drift that's too deep to wade earns "
      "nothing, whatever lies beneath it. The wool behind the diamonds shows a herd that was:"
    </p>
    <ul class="legend">
      <li class="early">"too early"</li>
      <li class="in-step">"in step"</li>
      <li class="late">"too late"</li>
    </ul>
    <shortcuts.Sheet commands={keys.commands}/>
    <button class="primary" on.click={on.close()}>"Back to the valley"</button>
  </dialog.Dialog>
}
