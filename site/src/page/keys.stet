// The keyboard's shortcuts.
import shading { Vec2, vec2 }
import widgets/shortcuts { Command }
import ../rules/brush { Brush }
import ../world { Request, Speed }
import ./controls { Booklet }

pub type Action =
  | choose(Brush)
  | nudge(Vec2)
  | tap
  | toggle(Speed)
  | toggle_ghosts
  | ask(Request)
  | open(Booklet)

pub const commands: List<Command<Action>> = [
  Command { id: :choose(:sunshine), label: "Choose sunshine", keys: "s" },
  Command { id: :choose(:snow), label: "Choose late snow", keys: "l" },
  Command { id: :choose(:wipe), label: "Choose Wipe", keys: "w" },
  Command { id: :nudge(vec2(-0.025, 0)), label: "Brush left", keys: "shift+left" },
  Command { id: :nudge(vec2(0.025, 0)), label: "Brush right", keys: "shift+right" },
  Command { id: :nudge(vec2(0, -0.04)), label: "Brush up", keys: "shift+up" },
  Command { id: :nudge(vec2(0, 0.04)), label: "Brush down", keys: "shift+down" },
  Command { id: :tap, label: "Paint or wipe with the brush", keys: "b" },
  Command { id: :ask(:watch_next), label: "Watch the next elk", keys: "e" },
  Command { id: :ask(:wind_by(-2)), label: "Wind downhill", keys: "left" },
  Command { id: :ask(:wind_by(2)), label: "Wind uphill", keys: "right" },
  Command { id: :toggle(:paused), label: "Pause or go on", keys: "p" },
  Command { id: :toggle(:fast), label: "Hurry or slow the days", keys: "h" },
  Command { id: :toggle_ghosts, label: "Hide or show the ghosts", keys: "g" },
  Command { id: :open(:almanac), label: "Open the almanac", keys: "a" },
  Command { id: :open(:guide), label: "Show this guide", keys: "?" },
]

var listener = shortcuts.Listener()

pub fn press(event: KeyEvent) {
  chosen = @listener.press(event, commands) else return
  match chosen {
    :choose(kind) => controls.choose_brush(kind)
    :nudge(shift) => controls.nudge_brush(shift)
    :tap => controls.tap_brush()
    :toggle(speed) => if not event.repeat { controls.toggle_speed(speed) }
    :toggle_ghosts => if not event.repeat { controls.toggle_ghosts() }
    :ask(request) => controls.ask(request)
    :open(booklet) => controls.open(booklet)
  }
}
