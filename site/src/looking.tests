// Helpers for page tests, which look at what the GPU drew.
import shading { vec2 }
import test_tabs { BrowserTab, css, open_blank_tab, wait }
import ./paint/stage { Stage, place_of, rise, view_size }
import ./rules/herd { Dye }

pub data Color { r: Int, g: Int, b: Int }

pub fn Color.is_snow(self) -> Bool { @r > 165 and @g > 175 and @b > 195 }
pub fn Color.is_white(self) -> Bool { min(@r, min(@g, @b)) > 240 }

// A drift is whiter than other snow where it's lit, and bluer where it's in shadow.
pub fn Color.is_drift(self) -> Bool { @is_snow() and (@b > 240 or @b > 220 and @b > @r + 15) }
pub fn Color.is_tender_grass(self) -> Bool { @g > 170 and @g > @r + 12 and @r > @b + 45 }
pub fn Color.is_old_grass(self) -> Bool { (@r - @g).abs() < 25 and @g > @b + 40 }
pub fn Color.is_blue(self) -> Bool { @b > @r + 50 and @b > @g }

// From 0 to 255, by eye.
pub fn Color.lightness(self) -> Int { (@r * 3 + @g * 6 + @b) / 10 }

pub fn Color.is_dyed(self, dye: Dye) -> Bool {
  match dye {
    :madder => @r > 140 and @g < 90 and @b < 80 and @g < @b + 30
    :indigo => @r < 80 and @g < 105 and @b > 120
    :saffron => @r > 190 and @r > @g + 40 and @g > 130 and @b < 70
  }
}

// Opens the page paused at its first tick, with column 15 in the middle. Shaders run in software
// here, so the window is small and its frames are few.
pub fn open_valley(has_touch_screen: Bool = false) -> BrowserTab {
  tab = open_undrawn(has_touch_screen: has_touch_screen)
  skip(tab, 0s)
  tab
}

// The same, for a test that only reads text, and so needn't wait for any shader.
pub fn open_undrawn(has_touch_screen: Bool = false) -> BrowserTab {
  tab = open_blank_tab()
  if has_touch_screen { tab.add_touch_screen() }
  tab.add_gpu()
  tab.set_gpu_drawing(false)
  tab.set_reduced_motion(true)
  tab.resize(940, 665)
  tab.set_frame_rate(10)
  tab.visit("/")
  tab.type("Place in the valley", "14")
  tab.type("Place in the valley", "15")
  wait(400ms)
  tab
}

// Lets time pass, and only draws the end of it.
pub fn skip(tab: BrowserTab, time: Duration) {
  tab.set_gpu_drawing(false)
  wait(time)
  tab.set_gpu_drawing(true)
  wait(200ms)
}

// Where a site on the ground is on the canvas, or a point that's `height` above it.
pub fn point_of(tab: BrowserTab, column: F32, row: F32, height: F32 = 0) -> (F64, F64) {
  box = tab.bounding_box(css(".painting"))
  size = vec2(F32(box.width), F32(box.height))
  center = tab.value("Place in the valley").to_int() else panic("a slider has a number")
  camera = Stage { center: F32(center), size: view_size(size.x / size.y) }.camera()
  at = (place_of(vec2(column, row)) - vec2(0, height) - camera.top_left) / camera.size * size
  (F64(at.x), F64(at.y))
}

// A point in the sky, measured across from the middle of the view and up from its horizon.
pub fn color_in_sky(tab: BrowserTab, across: F32, altitude: F32) -> Color {
  color_on(tab, 15 + across, 0, altitude + 15 * 0.085 - rise(15 + across))
}

pub fn color_on(tab: BrowserTab, column: F32, row: F32, height: F32 = 0) -> Color {
  (x, y) = point_of(tab, column, row, height)
  found = tab.color_at(css(".painting"), x, y)
  Color { r: found.r, g: found.g, b: found.b }
}

pub fn color_on_ribbon(tab: BrowserTab, column: F32, row: F32) -> Color {
  ribbon = css(".overview canvas")
  box = tab.bounding_box(ribbon)
  found = tab.color_at(ribbon, F64(column) / 96.0 * box.width, F64(row) / 12.0 * box.height)
  Color { r: found.r, g: found.g, b: found.b }
}

// The pointer goes down and up between two frames.
pub fn dab_once(tab: BrowserTab, column: F32, row: F32) {
  (x, y) = point_of(tab, column, row)
  tab.point_at(css(".painting"), x, y)
  tab.pointer_down()
  tab.pointer_up()
  tab.hover(css("h1"))
}

// Holds the brush down for a second, and waits for the air to clear.
pub fn brush(tab: BrowserTab, column: F32, row: F32) {
  (x, y) = point_of(tab, column, row)
  tab.set_gpu_drawing(false)
  tab.point_at(css(".painting"), x, y)
  tab.pointer_down()
  wait(1s)
  tab.pointer_up()
  skip(tab, 1s)
}

// The three bands have 11 rows each, counted from 0 to 32.
pub fn stitch(tab: BrowserTab, pick: Int, row: Int) -> Color {
  color_on_strip(tab, pick, 4.5 + F64(row + row / 11))
}

pub fn thread(tab: BrowserTab, pick: Int, dye: Dye) -> Color {
  color_on_strip(tab, pick, 15.0 + F64(Int(dye) * 12))
}

// The strip is 40 stitches high, with its margin and the threads.
pub fn color_on_strip(tab: BrowserTab, pick: Int, down: F64) -> Color {
  strip = css(".strip canvas")
  size = tab.bounding_box(strip).height / 40.0
  found = tab.color_at(strip, (F64(pick) + 0.5) * size, down * size)
  Color { r: found.r, g: found.g, b: found.b }
}
