// The keyboard's shortcuts.
import widgets/shortcuts { Command }
import ../rules/brush { Paint }
import ../world { Request, Speed }
import ./controls

pub type Action = choose(Paint) | toggle(Speed) | ask(Request) | explain

pub const commands: List<Command<Action>> = [
  Command { id: :choose(:sunshine), label: "Paint sunshine", keys: "s" },
  Command { id: :choose(:snow), label: "Paint late snow", keys: "l" },
  Command { id: :ask(:wind_by(-2)), label: "Wind downhill", keys: "left" },
  Command { id: :ask(:wind_by(2)), label: "Wind uphill", keys: "right" },
  Command { id: :toggle(:paused), label: "Pause or go on", keys: "p" },
  Command { id: :toggle(:fast), label: "Hurry or slow the days", keys: "h" },
  Command { id: :explain, label: "Show this guide", keys: "?" },
]

var listener = shortcuts.Listener()

pub fn press(event: KeyEvent) {
  chosen = @listener.press(event, commands) else return
  match chosen {
    :choose(paint) => controls.choose_paint(paint)
    :toggle(speed) => if not event.repeat { controls.toggle_speed(speed) }
    :ask(request) => controls.ask(request)
    :explain => controls.show_guide(true)
  }
}
