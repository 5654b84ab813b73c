// The woven strip, with a label beside each herd's band.
import browser
import ../report { HerdReport }
import ./controls
import ./show

pub view Loom() {
  <div class="loom">
    <div class="herds">
      for herd in show.latest.herds key herd.dye {
        <HerdLabel herd={herd}/>
      }
    </div>
    <div class="strip">
      <div class="months">
        for start in show.months key "{start.year} {start.month.name}" {
          <span style.left="{start.across * 100}%">
            if start.month == :march { <b>"Year {start.year} "</b> }
            {start.month.title}
          </span>
        }
      </div>
      <canvas
        role="img"
        aria-label="A woven strip that records how well each herd has kept up"
        on.mount={show.mount(:strip, element)}
      ></canvas>
    </div>
  </div>
}

view HerdLabel(herd: HerdReport) {
  <button
    class="plain herd dye-{herd.dye.name}"
    aria-pressed={herd.is_followed}
    data-tip="Follow this herd"
    on.click={controls.ask(:follow(herd.dye))}
  >
    <span><strong>{herd.dye.title}</strong>" "<em>{herd.doing}</em></span>
    <b>"{herd.score}% fresh"</b>
    <small>"{herd.size} elk · {herd.mean_fat} kg of fat each"</small>
    if herd.last_score is some(score) { <small>"last year {score}%"</small> }
    if herd.left_alone is some(comparison) { <span class="left-alone">{comparison}</span> }
  </button>
}
