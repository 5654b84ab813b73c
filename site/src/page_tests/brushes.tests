// Painting and wiping, with a mouse, a finger or the keys.
import test_tabs { BrowserTab, css, wait }
import ./looking { Color, color_on }
import ./viewer { hold_brush, open_undrawn, open_valley, point_at_site, point_of, skip }

with test_tabs

// It's around column 4, row 6.
fn paint_drift_by_keys(tab: BrowserTab) {
  tab.press("l")
  for _ in 0..14 { tab.press("shift+left") }
  for _ in 0..2 { tab.press("shift+down") }
  for _ in 0..4 { tab.press("b") }
  skip(tab, 2s)
}

test "sunshine opens green grass in the snow, and late snow covers old grass" {
  set_time_limit(20m)
  tab = open_valley()
  expect tab.has_text(css(".toast"), "Drag on the slope to paint the thaw.")
  hold_brush(tab, 26.5, 7.5, 1s)
  skip(tab, 1s)
  expect color_on(tab, 26.5, 7.5).is_tender_grass()
  expect color_on(tab, 26.5, 3).is_drift()

  tab.click("Late snow")
  hold_brush(tab, 5.5, 5.5, 1s)
  skip(tab, 1s)
  expect color_on(tab, 5.5, 5.5).is_drift()
  expect tab.is_visible("Beaver Meadow, April 12")
}

test "a drag paints nothing outside the painting, and goes on when it comes back" {
  set_time_limit(20m)
  tab = open_undrawn()
  tab.type("Place in the valley", "30")
  wait(1s)
  tab.click("Late snow")

  // From the sky, out by the side, and down the cabinet beside the slope.
  tab.point_at(css(".painting"), 41.0, 100.0)
  tab.pointer_down()
  for (x, y) in [(-15.0, 100.0), (-15.0, 317.0)] {
    tab.point_at(css(".painting"), x, y)
    wait(500ms)
  }

  expect tab.count(css(".left-alone")) == 0
  tab.point_at(css(".painting"), 41.0, 317.0)
  wait(500ms)
  expect tab.count(css(".left-alone")) == 3
}

test "a second finger on the painting doesn't paint the slope between the two" {
  set_time_limit(20m)
  tab = open_valley(has_touch_screen: true)
  tab.click("Late snow")
  tab.set_gpu_drawing(false)
  ((x, y), (other_x, other_y)) = (point_of(tab, 2.5, 5.5), point_of(tab, 9.5, 5.5))
  tab.finger_down(css(".painting"), x, y)
  tab.finger_down(css(".painting"), other_x, other_y, finger: 2)
  tab.finger_move(css(".painting"), x + 2.0, y)
  tab.finger_up(finger: 2)
  wait(1s)
  tab.finger_up()
  skip(tab, 1s)
  expect color_on(tab, 6, 5.5).is_old_grass()
  expect color_on(tab, 2.5, 5.5).is_drift()
}

test "the keys alone can aim the brush and paint with it" {
  set_time_limit(20m)
  tab = open_valley()
  tab.set_gpu_drawing(false)
  paint_drift_by_keys(tab)
  expect color_on(tab, 4.5, 6.5).is_drift()
  expect color_on(tab, 4.5, 1.5).is_old_grass()
  expect not color_on(tab, 15, 5).is_snow() and not color_on(tab, 15, 5).is_drift()
  expect tab.value("Place in the valley") == "15"
}

test "the keys alone can wipe off a drift, and then only Wipe shows as chosen" {
  set_time_limit(20m)
  tab = open_undrawn()
  paint_drift_by_keys(tab)
  expect color_on(tab, 4.5, 6.5).is_drift()

  tab.press("w")
  tab.press("b")
  skip(tab, 2s)
  expect color_on(tab, 4.5, 6.5).is_old_grass()
  expect tab.texts(css(".paints [aria-pressed=true]")) == ["Wipe"]
  expect tab.texts(css(".left-alone"))
    == ["left alone 72% (same)", "left alone 55% (same)", "left alone 55% (same)"]
}

test "Wipe's ring has corners, where the other brushes' are round" {
  set_time_limit(20m)
  tab = open_undrawn()
  var corners = List<Color>()
  for label in ["Sunshine", "Late snow", "Wipe"] {
    tab.click(label)
    point_at_site(tab, 6, 6)
    skip(tab, 0s)
    corners.push(color_on(tab, 7.35, 6, 0.9))
  }

  expect corners[..2].all(grass => grass.g > grass.b + 40)
  expect corners[2].r > corners[2].b > corners[2].g
}
