// The woven strip, and the herds' labels beside it.
import test_tabs { css, wait }
import ../rules/fixtures { opening_day }
import ./looking { color_on_strip, thread_at, wool_at }
import ./viewer { dab, hold_brush, open_undrawn, open_valley, opening_sites, skip }

with test_tabs

test "the strip and its labels show Madder in step with the spring, and Saffron behind it" {
  set_time_limit(20m)
  tab = open_valley()
  expect wool_at(tab, 35, 2).is_dyed(:madder)
  expect wool_at(tab, 30, 2).g > wool_at(tab, 30, 2).r + 30
  expect wool_at(tab, 35, 15).is_dyed(:indigo)
  expect wool_at(tab, 35, 27).is_dyed(:saffron)

  // Saffron's thin diamond leaves brown wool where Madder's has dye, and the future is bare warp.
  late = wool_at(tab, 35, 24)
  expect 150 > late.r > late.g > late.b
  expect wool_at(tab, 80, 3).r < 90
  expect tab.texts(css(".dye-madder > *"))
    == ["Madder Lingering", "72% fresh", "7 elk · 26 kg of fat each"]
  expect tab.texts(css(".herd > b")) == ["72% fresh", "55% fresh", "55% fresh"]

  // Indigo's have 23.95 kg each.
  expect tab.texts(css(".dye-indigo > small")) == ["7 elk · 24 kg of fat each"]
}

test "a herd that's brushed under a drift is labeled snowed in, and woven in bare brown wool" {
  set_time_limit(20m)
  tab = open_valley()
  tab.click("Late snow")
  for (column, row) in opening_sites(:madder) { hold_brush(tab, column, row, 1s) }
  tab.click("Hurry the days")
  skip(tab, 3.3s)
  expect tab.texts(css(".dye-madder > *"))[..2] == ["Madder Snowed in", "58% fresh"]

  // Pick 45 is the middle of a diamond, where any freshness would show.
  for row in 1..=9 {
    wool = wool_at(tab, 45, row)
    expect 150 > wool.r > wool.g > wool.b and not wool.is_dyed(:madder)
  }
}

test "the strip names its months, and has stitches and a thread once the year is painted" {
  set_time_limit(20m)
  tab = open_undrawn()
  expect tab.texts(css(".months > *")) == ["Year 1 March", "April"]
  strip = tab.bounding_box(css(".strip canvas"))
  april = tab.bounding_box(css(".months > :last-child"))
  expect april.x.is_near(strip.x + 24.0 * strip.height / 40.0, 1.0)

  // Madder is buried, so its own wool is brown where its thread is green.
  dab(tab, 3.5, 3.5)
  tab.click("Late snow")
  for (column, row) in opening_sites(:madder) { dab(tab, column, row, times: 14) }
  tab.click("Hurry the days")
  skip(tab, 1.6s)
  (gold, white) = (color_on_strip(tab, 38, 1.0), color_on_strip(tab, 38, 3.0))
  expect gold.is_dyed(:saffron) and min(white.r, white.b) > 240
  for pick in [37, 39] {
    expect color_on_strip(tab, pick, 1.0).r < 40 and color_on_strip(tab, pick, 3.0).r < 40
  }

  (madder, saffron, wool) =
    (thread_at(tab, 38, :madder), thread_at(tab, 38, :saffron), wool_at(tab, 38, 1))
  expect madder.g > madder.r + 30 and 150 > wool.r > wool.g > wool.b
  expect 150 > saffron.r > saffron.g > 80
  expect thread_at(tab, 37, :madder).g < 50
}

test "a buried elder keeps its title and is told of, while the label gives the next one's mood" {
  set_time_limit(20m)
  tab = open_valley()
  tab.click("Late snow")
  madder = copy opening_day().painted.herd(:madder).elk
  expect (madder[0].errand.mood, madder[1].errand.mood) == (:linger, :hurry)
  (column, row) = opening_sites(:madder)[0]
  hold_brush(tab, column, row, 1s)

  // Another elk has sunk to where the pointer is, and E would go on from that one.
  tab.hover(css("h1"))
  tab.press("e")
  wait(200ms)
  expect tab.texts(css(".elk-card > *"))[..2]
    == ["Madder elder, aged 11", "Snowed in, with no way on"]
  expect tab.has_text(css(".toast"), "Madder's elder is snowed in.")
  expect tab.texts(css(".herd.dye-madder em")) == ["Hurrying"]
}

test "the labels say nothing of the valley left alone until a dab lands on the slope" {
  set_time_limit(20m)
  tab = open_undrawn()
  painting = tab.bounding_box(css(".painting"))
  tab.point_at(css(".painting"), 100.0, 20.0)
  tab.pointer_down()
  wait(300ms)
  tab.pointer_up()
  wait(200ms)
  expect tab.count(css(".left-alone")) == 0

  for _ in 0..16 { tab.press("shift+down") }
  tab.press("b")
  wait(200ms)
  expect tab.texts(css(".left-alone"))
    == ["left alone 72% (same)", "left alone 55% (same)", "left alone 55% (same)"]

  // The painting mustn't shift under the brush to make room.
  expect tab.bounding_box(css(".painting")) == painting
}
