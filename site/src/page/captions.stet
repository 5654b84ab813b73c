// The narrator's lines, as toasts. On a small phone there's only room for one in the painting's top
// third, so there they take turns.
import viewport
import widgets/toasts
import ./controls

const most_together = 3

// Those that are showing come first.
var unread: List<Text> = []

// style.css has the same width.
live must_take_turns = viewport.width <= 408

// A line that's taking its turn steps back while a booklet hides it, and has its whole turn after.
live room = if @must_take_turns { Int(controls.booklet is none) } else { most_together }

// Where lines show together, a fourth replaces the oldest.
pub fn say(line: Str) {
  // It joins the end of the queue, and no line is dropped to make room.
  claim @unread == if (old @unread).has(line) { old @unread } else { old @unread + [line] }

  if @unread.has(line) { return }
  if not @must_take_turns and @unread.size == most_together { _ = @unread.remove(0) }
  @unread.push(line)
}

pub view Captions() {
  for line in @unread[..min(@room, @unread.size)] key line {
    <Caption line={line}/>
  }
  <toasts.ToastList/>
}

// Only a toast with a button tells when it has gone, and goes when its view does. The button isn't
// wanted, so it's left empty, and style.css hides it and its key.
view Caption(line: Str) {
  task show {
    _ = await toasts.show_with_button(line, "", duration: 8s)
    @unread.retain(other => other != line)
  }
}
