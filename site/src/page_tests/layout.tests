// How the page fits windows of every size.
import test_tabs { css, open_blank_tab, open_tab }

with test_tabs

test "it all fits on a phone" {
  set_time_limit(20m)
  tab = open_tab("/")
  tab.resize(390, 760)
  for part in [css(".toolbar"), css(".painting"), css(".crank"), css(".strip")] {
    box = tab.bounding_box(part)
    expect box.x >= 0.0 and box.x + box.width <= 390.0 and box.y + box.height <= 760.0
  }
}

test "every button and score is whole on any phone, whose buttons are larger" {
  set_time_limit(20m)
  tab = open_blank_tab()
  tab.add_touch_screen()
  tab.visit("/")
  for width in [412, 390, 375, 360, 344, 320] {
    tab.resize(width, 640)
    for box in tab.bounding_boxes(css(".toolbar button")) {
      expect box.x >= 0.0 and box.x + box.width <= F64(width)
    }

    expect not tab.overflows_horizontally(css("html, .herds, .herd"))
  }

  // Held sideways, it still has one row for the date and the buttons.
  tab.resize(844, 390)
  expect tab.bounding_box(css(".toolbar")).y < 20.0
}

test "all three brushes can be chosen at 320 pixels wide, and the toolbar keeps to one row" {
  set_time_limit(20m)
  tab = open_blank_tab()
  tab.add_touch_screen()
  tab.visit("/")
  for width in [1280, 1120, 780, 500, 412, 320] {
    tab.resize(width, 640)
    expect tab.bounding_box(css(".toolbar")).height < 50.0
    expect width < 780 or tab.bounding_box(css(".toolbar")).y < 20.0
  }

  expect not tab.overflows_horizontally(css("html, .paints button"))
  for label in ["Wipe", "Late snow", "Sunshine"] {
    box = tab.bounding_box(label)
    expect box.x >= 0.0 and box.x + box.width <= 320.0 and min(box.width, box.height) >= 44.0
    tab.tap(label)
    expect tab.texts(css(".paints [aria-pressed=true]")) == [label]
  }
}
