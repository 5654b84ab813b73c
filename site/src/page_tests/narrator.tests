// When the narrator's lines show, and where. What they say is tested in ../narrator.tests.
import test_tabs { BrowserTab, css, wait }
import ../rules/herd { Dye }
import ./viewer { dab, hold_brush, open_undrawn, opening_sites, point_of }

with test_tabs

// What the narrator has to say once the elders are buried, in order.
const lines: List<Text> = [
  "Drag on the slope to paint the thaw. Turn the crank to see what lies ahead.",
  "Madder's elder is snowed in. Sunshine would open a way.",
  "Indigo's elder is snowed in. Sunshine would open a way.",
  "Saffron's elder is snowed in. Sunshine would open a way.",
]

// Gives each twenty dabs, lets the narrator tell of them, and pauses.
fn bury_elders(tab: BrowserTab, dyes: [Dye]) {
  tab.click("Late snow")
  for dye in dyes {
    (column, row) = opening_sites(dye)[0]
    for time in [300ms, 0s] { hold_brush(tab, column, row, time) }
  }

  tab.hover(css("h1"))
  tab.press("p")
  wait(1.5s)
  tab.press("p")
}

// A hurried frame is four ticks long here.
fn hurry_for(tab: BrowserTab, ticks: Int) {
  tab.press("h")
  wait(25ms * ticks)
  tab.press("p")
}

// Whatever can take a line out of sight.
type Interruption = guide | almanac | another_tab | small_window

fn interrupt(tab: BrowserTab, interruption: Interruption, width: Int) {
  match interruption {
    :guide | :almanac => {
      tab.press(if interruption == :guide { "?" } else { "a" })
      wait(9s)
      tab.press("escape")
    }
    :another_tab => {
      tab.hide()
      wait(9s)
      tab.show()
    }
    :small_window => {
      tab.resize(320, 640)
      wait(1s)
      tab.resize(width, 640)
    }
  }
}

// The oldest comes first.
fn lines_in_sight(tab: BrowserTab) -> List<Text> {
  tab.texts(css(".toast")).reversed().map(text => text.replace(" ×", ""))
}

// The opening line is whole on the screen, and below all eight buttons.
fn expect_line_clear_of_toolbar(tab: BrowserTab, width: Int, height: Int) {
  tab.resize(width, height)
  (line, buttons) = (tab.bounding_box(css(".toast")), tab.bounding_boxes(css(".toolbar button")))
  expect line.x >= 0.0 and line.x + line.width <= F64(width) and line.y + line.height <= F64(height)
  expect buttons.size == 8 and buttons.all(button => button.y + button.height <= line.y)
}

// On a phone that's 320 wide, a line is whole on the screen, and clear of the toolbar and of the
// painting's lower two thirds.
fn expect_line_in_top_third(tab: BrowserTab) {
  (toolbar, painting) = (tab.bounding_box(css(".toolbar")), tab.bounding_box(css(".painting")))
  line = tab.bounding_box(css(".toast"))
  expect line.x >= 0.0 and line.x + line.width <= 320.0 and not line.overlaps(toolbar)
  expect line.y + line.height <= painting.y + painting.height / 3.0
}

// What's in sight at each second. On a phone, it also checks where each line is.
fn listen(tab: BrowserTab, seconds: Int, is_phone: Bool = false) -> List<List<Text>> {
  var heard = List<List<Text>>()
  for _ in 0..seconds {
    in_sight = lines_in_sight(tab)
    if is_phone and not in_sight.is_empty() { expect_line_in_top_third(tab) }
    heard.push(in_sight)
    wait(1s)
  }

  heard
}

// Taking turns

test "in a wide window, the narrator's lines show together, and go after eight seconds" {
  set_time_limit(20m)
  tab = open_undrawn()
  bury_elders(tab, [:madder, :indigo])
  wait(5s)
  expect lines_in_sight(tab) == lines[..3]
  wait(3.2s)
  expect tab.count(css(".toast")) == 0
}

test "after two springs behind the wall, the fourth of year 3's lines waits for its turn" {
  set_time_limit(80m)
  tab = open_undrawn()
  tab.click("Late snow")
  tab.type("Place in the valley", "30")
  wait(1s)

  // Strokes are much quicker here than the 2,400 dabs that narrator.tests builds the wall with.
  ((x, top), (_, bottom)) = (point_of(tab, 30.5, -1.5), point_of(tab, 30.5, 13.5))
  for ticks_after in [1760, 1196] {
    for _ in 0..10 {
      tab.point_at(css(".painting"), x, top)
      tab.pointer_down()
      for y in [bottom, top, bottom, top] { tab.point_at(css(".painting"), x, y) }
      tab.pointer_up()
      hurry_for(tab, 184)
    }

    hurry_for(tab, ticks_after)
  }

  wait(20s)
  expect tab.has_text(css(".date"), "February 27") and lines_in_sight(tab) == []
  hurry_for(tab, 4)
  wait(500ms)
  expect tab.has_text(css(".date"), "March 1") and tab.has_text(css(".date"), "Year 3")
  starving = Dye.all.map(dye => "Some of {dye.title} are close to starving.")
  first: List<Text> = ["Year 3 brings a sudden spring.", starving[0], starving[1]]
  expect listen(tab, 17) == List.filled(8, first) + List.filled(8, [starving[2]]) + [[]]
}

test "at 320 by 640, the narrator's lines take turns in the painting's top third" {
  set_time_limit(20m)
  tab = open_undrawn(has_touch_screen: each(false, true))
  tab.resize(320, 640)
  wait(200ms)
  bury_elders(tab, [:madder, :indigo])
  tab.click("Pause")
  said = listen(tab, 34, is_phone: true).flat_map(heard => heard)
  expect said[0] == lines[0]
  for line in lines[1..3] { expect said.count(other => other == line) == 8 }

  // The longest of its lines came while those were waiting.
  expect said.has("Saffron has fallen behind. Sunshine would toughen its grass, and hurry it on.")
}

// Being hidden

test "three of the narrator's lines cover neither the guide nor the almanac" {
  set_time_limit(20m)
  tab = open_undrawn()
  bury_elders(tab, [:madder, :indigo])
  tab.click("Pause")
  for (width, together) in [(1280, 3), (320, 1)] {
    tab.resize(width, 640)
    for key in ["?", "a"] {
      expect lines_in_sight(tab) == lines[..together]
      tab.press(key)
      expect tab.count(css("dialog")) == 1 and lines_in_sight(tab) == []
      tab.press("escape")
    }
  }
}

test "in a wide window, the lines that the guide or the almanac hides are said after it closes" {
  set_time_limit(20m)
  tab = open_undrawn()
  bury_elders(tab, Dye.all)
  tab.press(each("?", "a"))
  wait(10s)
  tab.press("escape")
  wait(500ms)
  (first, last): (List<Text>, List<Text>) = (lines[..3], lines[3..])
  expect listen(tab, 17) == List.filled(8, first) + List.filled(8, last) + [[]]
}

test "no line is lost to a phone that's turned upright or to the guide, and one can be dismissed" {
  set_time_limit(20m)
  tab = open_undrawn(has_touch_screen: true)
  bury_elders(tab, [:madder, :indigo])
  tab.resize(320, 640)
  expect listen(tab, 1, is_phone: true) == [lines[..1]]
  tab.tap("Dismiss")
  expect lines_in_sight(tab) == lines[1..2]
  wait(9s)
  expect lines_in_sight(tab) == lines[2..3]

  tab.press("?")
  wait(30s)
  tab.press("escape")
  wait(500ms)
  expect listen(tab, 10, is_phone: true).flat_map(heard => heard) == List.filled(8, lines[2])
}

test "whatever interrupts the narrator, its lines come in order and each has its eight seconds" {
  set_time_limit(20m)
  (width, together) = each((940, 3), (320, 1))
  tab = open_undrawn()
  bury_elders(tab, Dye.all)
  tab.resize(width, 640)

  // No line has its eight seconds before the last of these.
  for interruption in [Interruption.another_tab, :small_window, :guide, :almanac, :another_tab] {
    interrupt(tab, interruption, width)
    wait(500ms)
    expect lines_in_sight(tab) == lines[..together]
  }

  for turn in lines.chunks(together) { expect listen(tab, 8).all(heard => heard == turn) }
  expect lines_in_sight(tab) == []
}

test "what happens while the almanac is open is told when it closes" {
  set_time_limit(20m)
  tab = open_undrawn()
  dab(tab, 23.5, 9.5)
  tab.click("Hurry the days")
  tab.press("a")
  wait(56s)
  tab.press("escape")
  wait(200ms)
  expect tab.is_visible("Your painting made little difference this spring.")
}

// Keeping clear of the toolbar

test "on a small tablet, the opening line is clear of the toolbar's second row" {
  set_time_limit(20m)
  tab = open_undrawn(has_touch_screen: true)
  for (width, height) in [(705, 1026), (744, 1026), (760, 1026), (740, 360), (320, 640)] {
    expect_line_clear_of_toolbar(tab, width, height)
    expect lines_in_sight(tab) == lines[..1] and not tab.overflows_horizontally(css(".toast"))
  }

  expect_line_in_top_third(tab)
}

test "no line covers the toolbar at any width, in a tall window or a low one" {
  set_time_limit(20m)
  tab = open_undrawn(has_touch_screen: each(false, true))

  // The style sheet changes just past each of these.
  edges = [408, 496, 704, 864, 1104, 1248, 1344]
  for width in List.filled_by(45, k => 320 + k * 24)
      + edges
      + edges.map(edge => edge + 1)
      + [2560] {
    for height in [1026, 360] { expect_line_clear_of_toolbar(tab, width, height) }
  }
}
