// The buttons above the painting.
import icons { Icon }
import ../rules/brush { Brush }
import ./controls

pub view Toolbar() {
  <div class="toolbar">
    <div class="paints" role="group" aria-label="Brush">
      for kind in Brush.all {
        <button
          class="paint-{kind.name}"
          aria-pressed={controls.chosen_brush == kind}
          on.click={controls.choose_brush(kind)}
        >
          <Icon name={icon_for(kind)}/>
          {kind.label}
        </button>
      }
    </div>
    <IconButton
      label="Pause"
      aria-pressed={controls.speed == :paused}
      on.click={controls.toggle_speed(:paused)}
    >
      <Icon name={icons.pause}/>
    </IconButton>
    <IconButton
      label="Hurry the days"
      aria-pressed={controls.speed == :fast}
      on.click={controls.toggle_speed(:fast)}
    >
      <Icon name={icons.fast_forward}/>
    </IconButton>
    <IconButton label="How it works" on.click={controls.open(:guide)}>
      <Icon name={icons.book_open}/>
    </IconButton>
    <div class="comparing">
      <button
        aria-label="Ghosts"
        data-tip="Ghosts of the valley left alone"
        aria-pressed={controls.shows_ghosts}
        on.click={controls.toggle_ghosts()}
      >
        <Icon name={icons.ghost}/>
        <span>"Ghosts"</span>
      </button>
      <button
        aria-label="Almanac"
        data-tip="Almanac of past years"
        on.click={controls.open(:almanac)}
      >
        <Icon name={icons.scroll_text}/>
        <span>"Almanac"</span>
      </button>
    </div>
  </div>
}

table icon_for(kind: Brush) -> icons.Drawing {
  :sunshine => icons.sun
  :snow     => icons.snowflake
  :wipe     => icons.eraser
}

view IconButton(label: Str, children: view(), ...button) {
  <button class="icon" aria-label={label} data-tip={label} ...>children()</button>
}
