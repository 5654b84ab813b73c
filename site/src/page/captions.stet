// The narrator's lines, as toasts. A few show together, and the rest wait their turn. On a small
// phone there's only room for one in the painting's top third.
import tab
import viewport
import widgets/toasts
import ./controls

const most_together = 3

// Those that are showing come first.
var unread: List<Text> = []

// style.css has the same width.
live is_small_phone = viewport.width <= 408

// A line steps back while it can't be seen, and has its whole turn after.
live can_be_seen = tab.visible and controls.booklet is none
live room = if not @can_be_seen { 0 } else if @is_small_phone { 1 } else { most_together }

pub fn say(line: Str) {
  // It joins the end of the queue, and no line is dropped to make room.
  claim @unread == if (old @unread).has(line) { old @unread } else { old @unread + [line] }

  if not @unread.has(line) { @unread.push(line) }
}

pub view Captions() {
  for line in @unread[..min(@room, @unread.size)] key line {
    <Caption line={line}/>
  }
  <toasts.ToastList/>
}

// Only a toast with a button tells when it has gone, and goes when its view does. The button isn't
// wanted, so it's left empty, and style.css hides it and its key.
view Caption(line: Str) {
  task show {
    _ = await toasts.show_with_button(line, "", duration: 8s)
    @unread.retain(other => other != line)
  }
}
