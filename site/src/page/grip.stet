// Which pointer has hold of something. A screen can have several fingers on it, and a stroke or a
// turn only makes sense between two places of the same one.

pub type Grip { holder: Int? = none }

pub fn Grip.new() -> Grip { Grip {} }

pub fn Grip.is_held(self) -> Bool { @holder is not none }

// While one pointer holds it, the others go unheard.
pub fn Grip.hears(self, event: PointerEvent) -> Bool {
  claim result == not (@holder is some(holder) and holder != event.id)

  @holder is none or @holder == event.id
}

// Only the main button takes hold. Another may open a menu, and then its release is never heard.
pub fn Grip.press(edit self, event: PointerEvent) {
  claim if old @hears(event) { @is_held() == (event.button == 0) and @hears(event) }
  claim if not old @hears(event) { identical(self, old self) }

  if @hears(event) {
    @holder = if event.button == 0 { event.id } else { none }
  }
}

pub fn Grip.release(edit self, event: PointerEvent) {
  claim if old @hears(event) { not @is_held() } else { identical(self, old self) }

  if @hears(event) { @holder = none }
}

test "the first finger keeps its hold until it lifts, and then another can take it" {
  (first, second) = (PointerEvent { id: 1 }, PointerEvent { id: 2 })
  var grip = Grip()
  grip.press(first)
  grip.press(second)
  grip.release(second)
  expect grip.is_held() and grip.hears(first) and not grip.hears(second)

  grip.release(first)
  grip.press(second)
  expect grip.hears(second) and not grip.hears(first)
}
