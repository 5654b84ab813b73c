// Helpers for page tests, which do what a viewer does.
import shading { vec2 }
import test_tabs { BrowserTab, css, open_blank_tab, wait }
import ../paint/puppets { ElkId, Pose, Troupe }
import ../paint/stage { Stage, middle_of, place_of, view_size }
import ../rules/fixtures { opening_day }
import ../rules/herd { Dye }

// Opens the page paused at its first tick, with column 15 in the middle. Shaders run in software
// here, so the window is small and its frames are few.
pub fn open_valley(has_touch_screen: Bool = false) -> BrowserTab {
  tab = open_undrawn(has_touch_screen: has_touch_screen)
  skip(tab, 0s)
  tab
}

// The same, for a test that only reads text, and so needn't wait for any shader.
pub fn open_undrawn(has_touch_screen: Bool = false) -> BrowserTab {
  tab = open_blank_tab()
  if has_touch_screen { tab.add_touch_screen() }
  tab.add_gpu()
  tab.set_gpu_drawing(false)
  tab.set_reduced_motion(true)
  tab.resize(940, 665)
  tab.set_frame_rate(10)
  tab.visit("/")
  tab.type("Place in the valley", "14")
  tab.type("Place in the valley", "15")
  wait(400ms)
  tab
}

// Lets time pass, and only draws the end of it.
pub fn skip(tab: BrowserTab, time: Duration) {
  tab.set_gpu_drawing(false)
  wait(time)
  tab.set_gpu_drawing(true)
  wait(200ms)
}

// Where a site on the ground is on the canvas, or a point that's `height` above it.
pub fn point_of(tab: BrowserTab, column: F32, row: F32, height: F32 = 0) -> (F64, F64) {
  box = tab.bounding_box(css(".painting"))
  size = vec2(F32(box.width), F32(box.height))
  center = tab.value("Place in the valley").to_int() else panic("a slider has a number")
  camera = Stage { center: F32(center), size: view_size(size.x / size.y) }.camera()
  at = (place_of(vec2(column, row)) - vec2(0, height) - camera.top_left) / camera.size * size
  (F64(at.x), F64(at.y))
}

pub fn point_at_site(tab: BrowserTab, column: F32, row: F32, height: F32 = 0) {
  (x, y) = point_of(tab, column, row, height)
  tab.point_at(css(".painting"), x, y)
}

// For each dab, the pointer goes down and up between two frames. Then it leaves the painting.
pub fn dab(tab: BrowserTab, column: F32, row: F32, times: Int = 1) {
  point_at_site(tab, column, row)
  for _ in 0..times {
    tab.pointer_down()
    tab.pointer_up()
  }

  tab.hover(css("h1"))
}

// The press is one dab, and each tenth of a second is six more. Nothing is drawn meanwhile.
pub fn hold_brush(tab: BrowserTab, column: F32, row: F32, time: Duration) {
  tab.set_gpu_drawing(false)
  point_at_site(tab, column, row)
  tab.pointer_down()
  wait(time)
  tab.pointer_up()
}

// The middle of each elk's patch as the page opens, with the elder's first.
pub fn opening_sites(dye: Dye) -> List<(F32, F32)> {
  opening_day().painted.herd(dye).elk.map(elk => {
    site = middle_of(elk.forager.at)
    (site.x, site.y)
  })
}

// How each elk is drawn as the page opens.
pub fn opening_poses() -> Map<ElkId, Pose> { Troupe(opening_day().painted).poses }
