import test_tabs { BrowserTab, css, open_blank_tab, open_tab, wait }
import ./page_tests/looking {
  Color, color_in_sky, color_on, color_on_ribbon, color_on_strip, stitch, thread,
}
import ./page_tests/viewer {
  dab, hold_brush, open_undrawn, open_valley, opening_poses, opening_sites, point_at_site, point_of,
  skip,
}
import ./rules/fixtures { opening_day, opening_valleys, pass_until }

with test_tabs

test "a browser with no GPU is told so" {
  expect open_tab("/").is_visible("This page needs WebGPU.")
}

test "the strip and its labels show Madder in step with the spring, and Saffron behind it" {
  set_time_limit(20m)
  tab = open_valley()
  expect stitch(tab, 35, 2).is_dyed(:madder)
  expect stitch(tab, 30, 2).g > stitch(tab, 30, 2).r + 30
  expect stitch(tab, 35, 15).is_dyed(:indigo)
  expect stitch(tab, 35, 27).is_dyed(:saffron)

  // Saffron's thin diamond leaves brown wool where Madder's has dye, and the future is bare warp.
  late = stitch(tab, 35, 24)
  expect 150 > late.r > late.g > late.b
  expect stitch(tab, 80, 3).r < 90
  expect tab.texts(css(".dye-madder > *"))
    == ["Madder Lingering", "72% fresh", "7 elk · 26 kg of fat each"]
  expect tab.texts(css(".herd > b")) == ["72% fresh", "55% fresh", "55% fresh"]

  // Indigo's have 23.95 kg each.
  expect tab.texts(css(".dye-indigo > small")) == ["7 elk · 24 kg of fat each"]
}

test "a herd that's brushed under a drift is labeled snowed in, and woven in bare brown wool" {
  set_time_limit(20m)
  tab = open_valley()
  tab.click("Late snow")
  for (column, row) in opening_sites(:madder) { hold_brush(tab, column, row, 1s) }
  tab.click("Hurry the days")
  skip(tab, 3.3s)
  expect tab.texts(css(".dye-madder > *"))[..2] == ["Madder Snowed in", "58% fresh"]

  // Pick 45 is the middle of a diamond, where any freshness would show.
  for row in 1..=9 {
    wool = stitch(tab, 45, row)
    expect 150 > wool.r > wool.g > wool.b and not wool.is_dyed(:madder)
  }
}

test "a buried elder keeps its title and is told of, while the label gives the next one's mood" {
  set_time_limit(20m)
  tab = open_valley()
  tab.click("Late snow")
  madder = copy opening_day().herd(:madder).elk
  expect (madder[0].errand.mood, madder[1].errand.mood) == (:linger, :hurry)
  (column, row) = opening_sites(:madder)[0]
  hold_brush(tab, column, row, 1s)

  // Another elk has sunk to where the pointer is, and E would go on from that one.
  tab.hover(css("h1"))
  tab.press("e")
  wait(200ms)
  expect tab.texts(css(".elk-card > *"))[..2]
    == ["Madder elder, aged 11", "Snowed in, with no way on"]
  expect tab.has_text(css(".toast"), "Madder's elder is snowed in.")
  expect tab.texts(css(".herd.dye-madder em")) == ["Hurrying"]
}

test "it all fits on a phone" {
  set_time_limit(20m)
  tab = open_tab("/")
  tab.resize(390, 760)
  for part in [css(".toolbar"), css(".painting"), css(".crank"), css(".strip")] {
    box = tab.bounding_box(part)
    expect box.x >= 0.0 and box.x + box.width <= 390.0 and box.y + box.height <= 760.0
  }
}

test "the valley is as it was left after the browser takes its GPU away" {
  set_time_limit(20m)
  tab = open_valley()
  tab.click("Late snow")
  hold_brush(tab, 5.5, 5.5, 1s)
  skip(tab, 1s)
  tab.lose_gpu(missing_for: 1s)
  skip(tab, 3s)
  expect color_on(tab, 5.5, 5.5).is_drift()
}

test "the brush does nothing while there's no GPU to show it" {
  set_time_limit(20m)
  tab = open_valley()
  tab.click("Late snow")
  tab.set_gpu_drawing(false)
  tab.lose_gpu(missing_for: 3s)
  wait(2.5s)
  expect tab.is_visible("This page needs WebGPU.")
  point_at_site(tab, 2.5, 5.5)
  tab.pointer_down()
  point_at_site(tab, 9.5, 5.5)
  tab.pointer_up()
  skip(tab, 3s)
  expect color_on(tab, 6, 5.5).is_old_grass()
}

test "every button and score is whole on any phone, whose buttons are larger" {
  set_time_limit(20m)
  tab = open_blank_tab()
  tab.add_touch_screen()
  tab.visit("/")
  for width in [412, 390, 375, 360, 344, 320] {
    tab.resize(width, 640)
    for box in tab.bounding_boxes(css(".toolbar button")) {
      expect box.x >= 0.0 and box.x + box.width <= F64(width)
    }

    expect not tab.overflows_horizontally(css("html, .herds, .herd"))
  }

  // Held sideways, it still has one row for the date and the buttons.
  tab.resize(844, 390)
  expect tab.bounding_box(css(".toolbar")).y < 20.0
}

test "the labels say nothing of the valley left alone until a dab lands on the slope" {
  set_time_limit(20m)
  tab = open_undrawn()
  painting = tab.bounding_box(css(".painting"))
  tab.point_at(css(".painting"), 100.0, 20.0)
  tab.pointer_down()
  wait(300ms)
  tab.pointer_up()
  wait(200ms)
  expect tab.count(css(".left-alone")) == 0

  for _ in 0..16 { tab.press("shift+down") }
  tab.press("b")
  wait(200ms)
  expect tab.texts(css(".left-alone"))
    == ["left alone 72% (same)", "left alone 55% (same)", "left alone 55% (same)"]

  // The painting mustn't shift under the brush to make room.
  expect tab.bounding_box(css(".painting")) == painting
}

test "the almanac opens by its button or A, and closes as the guide does" {
  tab = open_tab("/")
  tab.click("Almanac")
  expect tab.is_visible("The first year isn't over yet.")
  tab.press("escape")
  expect tab.count(css("dialog")) == 0 and tab.is_focused(css("button[aria-label=Almanac]"))

  tab.press("a")
  expect tab.texts(css("dialog h2")) == ["Almanac"]
  tab.click("Back to the valley")
  expect tab.count(css("dialog")) == 0
}

test "a year with one dab and a year with none are told of, and go into the almanac" {
  set_time_limit(80m)
  tab = open_undrawn()
  dab(tab, 23.5, 9.5)
  tab.click("Hurry the days")
  wait(47s)
  expect tab.has_text(css(".toasts"), "Your painting made little difference this spring.")
  expect tab.texts(css(".left-alone"))
    == ["left alone 92% (same)", "left alone 73% (+3)", "left alone 51% (same)"]

  wait(30s)
  expect tab.has_text(css(".date"), "Year 2") and tab.count(css(".left-alone")) == 0
  tab.press("a")
  first_year = tab.texts(css(".almanac tbody tr"))
  expect tab.texts(css(".almanac th"))
    == ["Herd", "Score", "Began", "Born", "Starved", "Old age", "Left", "Fat"]
  expect first_year == [
    "Madder, painted 92% 7 2 0 0 9 24 kg",
    "Madder, left alone 92% 7 2 0 0 9 23 kg",
    "Indigo, painted 76% 7 2 0 0 9 17 kg",
    "Indigo, left alone 73% 7 2 0 0 9 16 kg",
    "Saffron, painted 51% 7 0 0 0 7 11 kg",
    "Saffron, left alone 51% 7 0 0 0 7 11 kg",
  ]

  expect not tab.is_visible("Not painted") and not tab.is_visible("The first year isn't over yet.")

  wait(90s)
  expect tab.texts(css(".almanac header"))
    == ["Year 2 · a patchy spring Not painted", "Year 1 · a steady spring"]
  rows = tab.texts(css(".almanac tbody tr"))
  expect rows[..3].map(row => Text(row.cut(' ').0)) == ["Madder", "Indigo", "Saffron"]
  expect rows[3..] == first_year

  tab.resize(320, 640)
  box = tab.bounding_box(css(".almanac"))
  expect tab.bounding_boxes(css(".almanac :is(th, td)"))
    .all(cell => box.x <= cell.x and cell.x + cell.width <= box.x + box.width <= 320.0)
}

test "the strip names its months, and has stitches and a thread once the year is painted" {
  set_time_limit(20m)
  tab = open_undrawn()
  expect tab.texts(css(".months > *")) == ["Year 1 March", "April"]
  strip = tab.bounding_box(css(".strip canvas"))
  april = tab.bounding_box(css(".months > :last-child"))
  expect april.x.is_near(strip.x + 24.0 * strip.height / 40.0, 1.0)

  // Madder is buried, so its own wool is brown where its thread is green.
  dab(tab, 3.5, 3.5)
  tab.click("Late snow")
  for (column, row) in opening_sites(:madder) { dab(tab, column, row, times: 14) }
  tab.click("Hurry the days")
  skip(tab, 1.6s)
  (gold, white) = (color_on_strip(tab, 38, 1.0), color_on_strip(tab, 38, 3.0))
  expect gold.is_dyed(:saffron) and min(white.r, white.b) > 240
  for pick in [37, 39] {
    expect color_on_strip(tab, pick, 1.0).r < 40 and color_on_strip(tab, pick, 3.0).r < 40
  }

  (madder, saffron, wool) =
    (thread(tab, 38, :madder), thread(tab, 38, :saffron), stitch(tab, 38, 1))
  expect madder.g > madder.r + 30 and 150 > wool.r > wool.g > wool.b
  expect 150 > saffron.r > saffron.g > 80
  expect thread(tab, 37, :madder).g < 50
}

test "a year that's only wiped has no comparison or August line, and isn't painted in the almanac" {
  set_time_limit(20m)
  tab = open_undrawn()
  tab.click("Wipe")
  tab.click("Hurry the days")
  for column in [8.5, 19.5, 26.5] { dab(tab, F32(column), 6.5) }
  tab.point_at(css(".painting"), 600.0, 260.0)
  tab.pointer_down()
  wait(47s)
  expect tab.has_text(css(".date"), "August") and not tab.has_text(css("body"), "Your painting")
  expect tab.texts(css(".herd > b")) == ["92% fresh", "73% fresh", "51% fresh"]
  expect tab.count(css(".left-alone")) == 0

  wait(30s)
  tab.pointer_up()
  tab.press("a")
  expect tab.texts(css(".almanac header")) == ["Year 1 · a steady spring Not painted"]
}

test "all three brushes can be chosen at 320 pixels wide, and the toolbar keeps to one row" {
  set_time_limit(20m)
  tab = open_blank_tab()
  tab.add_touch_screen()
  tab.visit("/")
  for width in [1280, 1120, 780, 500, 412, 320] {
    tab.resize(width, 640)
    expect tab.bounding_box(css(".toolbar")).height < 50.0
    expect width < 780 or tab.bounding_box(css(".toolbar")).y < 20.0
  }

  expect not tab.overflows_horizontally(css("html, .paints button"))
  for label in ["Wipe", "Late snow", "Sunshine"] {
    box = tab.bounding_box(label)
    expect box.x >= 0.0 and box.x + box.width <= 320.0 and min(box.width, box.height) >= 44.0
    tab.tap(label)
    expect tab.texts(css(".paints [aria-pressed=true]")) == [label]
  }
}
