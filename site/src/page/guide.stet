// The program notes, which say how to read the painting and the strip.
import widgets/dialog
import widgets/shortcuts
import ./keys

pub view Guide(on.close) {
  <dialog.Dialog class="guide" aria-label="Guide" on.close={on.close()}>
    <h2 tabindex="-1" autofocus>"Spring is a place"</h2>
    <p>
      "Grass is best just after it sprouts, in the pale green band behind the melting snow. "
      "Once it flowers, it's past its best. A herd that climbs with that band has spring for months."
    </p>
    <p>
      "An elk leaves a patch when its intake falls below its own recent average, if there's a way on. "
      "Point at one to watch it decide. The elder wears a diamond, and the pennants mark the "
      "stopovers that it remembers. It learns new ones where it finds fresh grass."
    </p>
    <p>
      "A herd is led by its oldest elk that isn't snowed in, and goes by what that one remembers. "
      "So it goes on without a buried elder, which leads again as soon as it has a way on."
    </p>
    <p>
      "Sunshine melts snow and ages grass. Late snow keeps grass as young as it is, but a deep drift "
      "bars the way. A drift is bright white with a dark edge, on the ribbon too, and an elk in one "
      "is sunk to its belly. Duller snow, with stalks showing through, can be waded. "
      "Saffron is new to the valley, and could use your help."
    </p>
    <p>
      "Wipe takes your painting off again. Each patch that it touches gets the snow, and the age of "
      "grass, that the weather alone would have given it by now. But grass never grows younger, so "
      "grass that your sunshine has aged stays as old as it is. What the elk have eaten, and what's "
      "been woven, stay too. Wipe leaves no stitch, and a painted year stays painted."
    </p>
    <p>
      "In the woven strip, fuller diamonds mean fresher grass. A drift that's too deep to wade earns "
      "nothing, whatever lies beneath it. The wool behind the diamonds shows a herd that was:"
    </p>
    <ul class="legend">
      <li class="early">"too early"</li>
      <li class="in-step">"in step"</li>
      <li class="late">"too late"</li>
    </ul>
    <h3>"What did your painting change?"</h3>
    <p>
      "A second valley is left alone, and starts afresh from yours each March 1. Once you've painted "
      "in a year, the chosen herd's left-alone elk walk the slope as ghosts, and all three herds' are "
      "rings on the ribbon. Each label gives the left-alone score, and your gain or loss against it."
    </p>
    <p>
      "The thin thread under each band is the wool that the herd earned left alone. Above the bands, "
      "a gold stitch marks your sunshine, and a white one your snow. The narrator sums up as August "
      "begins, and the almanac keeps the scores, births and deaths of the last forty years."
    </p>
    <p>
      <strong>"Even one dab can shift a score a few points,"</strong>
      " up or down, since one elk's different step changes what the next one finds. "
      "So a small difference may be luck."
    </p>
    <shortcuts.Sheet commands={keys.commands}/>
    <button class="primary" on.click={on.close()}>"Back to the valley"</button>
  </dialog.Dialog>
}
