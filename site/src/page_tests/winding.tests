// Winding the painting past, by the crank, the wheel and the ribbon.
import test_tabs { css, open_tab, wait }
import ./looking { color_on }
import ./viewer { open_valley, skip }

with test_tabs

test "half a turn of the crank winds the painting on by six columns" {
  set_time_limit(20m)
  tab = open_valley()
  expect tab.texts(css(".date > *")) == ["Beaver Meadow, April 12", "Year 1 · a steady spring"]
  tab.point_at(css(".crank"), 0.0, -40.0)
  tab.pointer_down()
  tab.point_at(css(".crank"), 40.0, 0.0)
  tab.point_at(css(".crank"), 0.0, 40.0)
  tab.pointer_up()
  skip(tab, 1s)
  expect tab.value("Place in the valley") == "21"
  expect color_on(tab, 21, 2.5).is_blue()
  expect color_on(tab, 30, 6).is_drift()
}

test "a second finger on the crank neither turns it nor lets go of it" {
  set_time_limit(20m)
  tab = open_tab("/")
  tab.type("Place in the valley", "40")
  tab.finger_down(css(".crank"), 0.0, -40.0)
  tab.finger_down(css(".crank"), -40.0, 0.0, finger: 2)
  tab.finger_move(css(".crank"), 0.0, -30.0)
  tab.finger_up(finger: 2)
  wait(100ms)
  expect tab.value("Place in the valley") == "40"

  tab.finger_move(css(".crank"), 40.0, 0.0)
  wait(100ms)
  expect tab.value("Place in the valley") == "43"
}

test "the wheel winds the painting a column for every 40 pixels, and lets go of the herd" {
  set_time_limit(20m)
  tab = open_tab("/")
  wait(100ms)
  expect tab.value("Place in the valley") == "15"
  expect tab.attribute(css(".herd.dye-madder"), "aria-pressed") == "true"

  // Down and right are uphill, and a trackpad can go both ways at once.
  for (right, down, column) in [
    (0.0, 400.0, "25"),
    (0.0, -120.0, "22"),
    (200.0, 0.0, "27"),
    (-80.0, 0.0, "25"),
    (120.0, 40.0, "29"),
  ] {
    tab.scroll_by(css(".painting"), right, down)
    wait(100ms)
    expect tab.value("Place in the valley") == column
    expect tab.attribute(css(".herd.dye-madder"), "aria-pressed") == "false"
  }
}

test "the wheel doesn't scroll the page as well as winding the painting" {
  set_time_limit(20m)
  tab = open_tab("/")
  tab.resize(600, 340)
  top = tab.bounding_box(css("h1")).y
  tab.scroll_by(css(".painting"), 0.0, 120.0)
  wait(500ms)
  expect tab.value("Place in the valley") == "18" and tab.bounding_box(css("h1")).y == top

  // The page is too tall for this window, so the wheel does scroll it anywhere else.
  tab.scroll_by(css("h1"), 0.0, 20.0)
  wait(500ms)
  expect tab.bounding_box(css("h1")).y < top
}

test "the ribbon maps the whole valley, and lights the part that's in view" {
  set_time_limit(20m)
  tab = open_valley()
  ribbon = css(".overview canvas")
  width = tab.bounding_box(ribbon).width
  expect tab.color_at(ribbon, width * 0.05, 5.0).b < 130
  expect 150 < tab.color_at(ribbon, width * 0.7, 5.0).b < 190

  tab.type("Place in the valley", "72")
  skip(tab, 1s)
  expect tab.color_at(ribbon, width * 0.7, 5.0).b > 240
  expect tab.has_text(css(".date"), "Timberline")
}
