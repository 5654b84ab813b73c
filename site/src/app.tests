import test_tabs { BrowserTab, css, open_blank_tab, open_tab, wait }
import ./page_tests/looking {
  Color, color_in_sky, color_on, color_on_ribbon, color_on_strip, stitch, thread,
}
import ./page_tests/viewer {
  dab, hold_brush, open_undrawn, open_valley, opening_poses, opening_sites, point_at_site, point_of,
  skip,
}
import ./paint/puppets { ElkId, Pose, Troupe }
import ./paint/tufts
import ./rules/fixtures { opening_day, opening_valleys, pass_until }
import ./rules/herd { Dye }

with test_tabs

test "a browser with no GPU is told so" {
  expect open_tab("/").is_visible("This page needs WebGPU.")
}

test "the slope goes from old grass through tender grass to snow, and the thaw climbs it" {
  set_time_limit(20m)
  tab = open_valley()
  expect color_on(tab, 3, 5).is_old_grass()
  expect color_on(tab, 20.5, 10.5).is_tender_grass()
  expect color_on(tab, 24, 7.2).is_snow() and color_on(tab, 25.4, 7.2).is_drift()
  expect color_on(tab, 21, 2.5).is_blue()

  tab.click("Hurry the days")
  skip(tab, 2.6s)
  expect color_on(tab, 25, 7.2).is_tender_grass()
}

test "elk stand where the world has them, and wear their herd's color" {
  set_time_limit(20m)
  tab = open_valley()
  poses = opening_poses()
  for dye in Dye.all {
    expect poses.any((id, pose) => {
      id.dye == dye and color_on(tab, pose.site.x, pose.site.y, 0.72 * pose.size).is_dyed(dye)
    })
  }

  // Most have their pale rump in sight, at the end that they're facing away from.
  rumps = poses.map(
    (_, pose) => color_on(
      tab,
      pose.site.x - 0.36 * pose.facing * pose.size,
      pose.site.y,
      0.7 * pose.size,
    )
  )
  expect rumps.count(rump => rump.r > 200 and rump.b > 150) > rumps.size / 2
}

test "rocks, trees and flowers stand on the slope, each in its season" {
  set_time_limit(20m)
  tab = open_valley()
  rock = color_on(tab, 17.7, 10.6, 0.25)
  expect rock.b > rock.g and rock.r > rock.g

  // A spruce's lowest bough shows dark against the snow, and an aspen's crown green against a peak.
  expect [0.24, 0.28, 0.32, 0.36].any(height => {
    bough = color_on(tab, 26.7, 1.32, F32(height))
    bough.r < 90 and bough.g > bough.r + 25
  })

  crown = color_on(tab, 19.7, 0.8, 1.7)
  expect crown.g > crown.b + 60

  // Only petals are this red, where the grass is green.
  flowers = tufts.scatter()
    .filter(tuft => 12 < tuft.site.x < 14.5 and tuft.site.y > 11 and tuft.seed > 0.45)
  expect flowers.any(tuft => color_on(tab, tuft.site.x, tuft.site.y, 0.3).r > 200)
}

test "the strip and its labels show Madder in step with the spring, and Saffron behind it" {
  set_time_limit(20m)
  tab = open_valley()
  expect stitch(tab, 35, 2).is_dyed(:madder)
  expect stitch(tab, 30, 2).g > stitch(tab, 30, 2).r + 30
  expect stitch(tab, 35, 15).is_dyed(:indigo)
  expect stitch(tab, 35, 27).is_dyed(:saffron)

  // Saffron's thin diamond leaves brown wool where Madder's has dye, and the future is bare warp.
  late = stitch(tab, 35, 24)
  expect 150 > late.r > late.g > late.b
  expect stitch(tab, 80, 3).r < 90
  expect tab.texts(css(".dye-madder > *"))
    == ["Madder Lingering", "72% fresh", "7 elk · 26 kg of fat each"]
  expect tab.texts(css(".herd > b")) == ["72% fresh", "55% fresh", "55% fresh"]

  // Indigo's have 23.95 kg each.
  expect tab.texts(css(".dye-indigo > small")) == ["7 elk · 24 kg of fat each"]
}

test "a herd that's brushed under a drift is labeled snowed in, and woven in bare brown wool" {
  set_time_limit(20m)
  tab = open_valley()
  tab.click("Late snow")
  for (column, row) in opening_sites(:madder) { hold_brush(tab, column, row, 1s) }
  tab.click("Hurry the days")
  skip(tab, 3.3s)
  expect tab.texts(css(".dye-madder > *"))[..2] == ["Madder Snowed in", "58% fresh"]

  // Pick 45 is the middle of a diamond, where any freshness would show.
  for row in 1..=9 {
    wool = stitch(tab, 45, row)
    expect 150 > wool.r > wool.g > wool.b and not wool.is_dyed(:madder)
  }
}

test "a buried elder keeps its title and is told of, while the label gives the next one's mood" {
  set_time_limit(20m)
  tab = open_valley()
  tab.click("Late snow")
  madder = copy opening_day().herd(:madder).elk
  expect (madder[0].errand.mood, madder[1].errand.mood) == (:linger, :hurry)
  (column, row) = opening_sites(:madder)[0]
  hold_brush(tab, column, row, 1s)

  // Another elk has sunk to where the pointer is, and E would go on from that one.
  tab.hover(css("h1"))
  tab.press("e")
  wait(200ms)
  expect tab.texts(css(".elk-card > *"))[..2]
    == ["Madder elder, aged 11", "Snowed in, with no way on"]
  expect tab.has_text(css(".toast"), "Madder's elder is snowed in.")
  expect tab.texts(css(".herd.dye-madder em")) == ["Hurrying"]
}

test "a remembered stopover has a pennant, and the followed herd's route is sewn in" {
  set_time_limit(20m)
  tab = open_valley()
  expect color_on(tab, 27.62, 5.5, 0.72).is_dyed(:madder)
  expect color_on(tab, 26.62, 9.5, 0.72).is_dyed(:indigo)
  sewn = color_on(tab, 25, 6.5)
  expect sewn.r > sewn.b + 40
}

test "the sky has a sun and geese, above snowy peaks and wooded hills" {
  set_time_limit(20m)
  tab = open_valley()
  sun = color_in_sky(tab, -8.7, 3.9)
  expect sun.r > 235 and sun.b < 120
  flight_path = List.filled_by(40, k => color_in_sky(tab, F32(k) / -10, 3.6))
  expect flight_path.any(color => color.b < 130)
  expect color_in_sky(tab, -3.9, 3.7).is_snow()
  hills = color_in_sky(tab, -11, 0.1)
  expect hills.r + 25 < hills.b < 160
}

test "the year turns gold and then white, and its score is kept in the next" {
  set_time_limit(20m)
  tab = open_valley()
  tab.click("Hurry the days")
  skip(tab, 56s)
  expect tab.has_text(css(".date"), "October")
  crown = color_on(tab, 19.7, 0.8, 1.7)
  expect crown.r > crown.g > crown.b + 50

  skip(tab, 17s)
  expect tab.has_text(css(".date"), "January")
  expect color_on(tab, 21, 2.5).is_snow() and color_on(tab, 24, 8).is_snow()

  // Only a falling flake is white against the wooded hills.
  hills = List.filled_by(160, k => color_in_sky(tab, F32(k % 40) / 12 - 13, F32(k / 40) / 8))
  expect hills.any(color => color.r > 200)

  skip(tab, 4s)
  expect tab.is_visible("Year 2 · a patchy spring") and tab.is_visible("last year 92%")
}

test "it all fits on a phone" {
  set_time_limit(20m)
  tab = open_tab("/")
  tab.resize(390, 760)
  for part in [css(".toolbar"), css(".painting"), css(".crank"), css(".strip")] {
    box = tab.bounding_box(part)
    expect box.x >= 0.0 and box.x + box.width <= 390.0 and box.y + box.height <= 760.0
  }
}

test "the valley is as it was left after the browser takes its GPU away" {
  set_time_limit(20m)
  tab = open_valley()
  tab.click("Late snow")
  hold_brush(tab, 5.5, 5.5, 1s)
  skip(tab, 1s)
  tab.lose_gpu(missing_for: 1s)
  skip(tab, 3s)
  expect color_on(tab, 5.5, 5.5).is_drift()
}

test "the brush does nothing while there's no GPU to show it" {
  set_time_limit(20m)
  tab = open_valley()
  tab.click("Late snow")
  tab.set_gpu_drawing(false)
  tab.lose_gpu(missing_for: 3s)
  wait(2.5s)
  expect tab.is_visible("This page needs WebGPU.")
  point_at_site(tab, 2.5, 5.5)
  tab.pointer_down()
  point_at_site(tab, 9.5, 5.5)
  tab.pointer_up()
  skip(tab, 3s)
  expect color_on(tab, 6, 5.5).is_old_grass()
}

test "every button and score is whole on any phone, whose buttons are larger" {
  set_time_limit(20m)
  tab = open_blank_tab()
  tab.add_touch_screen()
  tab.visit("/")
  for width in [412, 390, 375, 360, 344, 320] {
    tab.resize(width, 640)
    for box in tab.bounding_boxes(css(".toolbar button")) {
      expect box.x >= 0.0 and box.x + box.width <= F64(width)
    }

    expect not tab.overflows_horizontally(css("html, .herds, .herd"))
  }

  // Held sideways, it still has one row for the date and the buttons.
  tab.resize(844, 390)
  expect tab.bounding_box(css(".toolbar")).y < 20.0
}

test "the labels say nothing of the valley left alone until a dab lands on the slope" {
  set_time_limit(20m)
  tab = open_undrawn()
  painting = tab.bounding_box(css(".painting"))
  tab.point_at(css(".painting"), 100.0, 20.0)
  tab.pointer_down()
  wait(300ms)
  tab.pointer_up()
  wait(200ms)
  expect tab.count(css(".left-alone")) == 0

  for _ in 0..16 { tab.press("shift+down") }
  tab.press("b")
  wait(200ms)
  expect tab.texts(css(".left-alone"))
    == ["left alone 72% (same)", "left alone 55% (same)", "left alone 55% (same)"]

  // The painting mustn't shift under the brush to make room.
  expect tab.bounding_box(css(".painting")) == painting
}

test "the almanac opens by its button or A, and closes as the guide does" {
  tab = open_tab("/")
  tab.click("Almanac")
  expect tab.is_visible("The first year isn't over yet.")
  tab.press("escape")
  expect tab.count(css("dialog")) == 0 and tab.is_focused(css("button[aria-label=Almanac]"))

  tab.press("a")
  expect tab.texts(css("dialog h2")) == ["Almanac"]
  tab.click("Back to the valley")
  expect tab.count(css("dialog")) == 0
}

test "a year with one dab and a year with none are told of, and go into the almanac" {
  set_time_limit(80m)
  tab = open_undrawn()
  dab(tab, 23.5, 9.5)
  tab.click("Hurry the days")
  wait(47s)
  expect tab.has_text(css(".toasts"), "Your painting made little difference this spring.")
  expect tab.texts(css(".left-alone"))
    == ["left alone 92% (same)", "left alone 73% (+3)", "left alone 51% (same)"]

  wait(30s)
  expect tab.has_text(css(".date"), "Year 2") and tab.count(css(".left-alone")) == 0
  tab.press("a")
  first_year = tab.texts(css(".almanac tbody tr"))
  expect tab.texts(css(".almanac th"))
    == ["Herd", "Score", "Began", "Born", "Starved", "Old age", "Left", "Fat"]
  expect first_year == [
    "Madder, painted 92% 7 2 0 0 9 24 kg",
    "Madder, left alone 92% 7 2 0 0 9 23 kg",
    "Indigo, painted 76% 7 2 0 0 9 17 kg",
    "Indigo, left alone 73% 7 2 0 0 9 16 kg",
    "Saffron, painted 51% 7 0 0 0 7 11 kg",
    "Saffron, left alone 51% 7 0 0 0 7 11 kg",
  ]

  expect not tab.is_visible("Not painted") and not tab.is_visible("The first year isn't over yet.")

  wait(90s)
  expect tab.texts(css(".almanac header"))
    == ["Year 2 · a patchy spring Not painted", "Year 1 · a steady spring"]
  rows = tab.texts(css(".almanac tbody tr"))
  expect rows[..3].map(row => Text(row.cut(' ').0)) == ["Madder", "Indigo", "Saffron"]
  expect rows[3..] == first_year

  tab.resize(320, 640)
  box = tab.bounding_box(css(".almanac"))
  expect tab.bounding_boxes(css(".almanac :is(th, td)"))
    .all(cell => box.x <= cell.x and cell.x + cell.width <= box.x + box.width <= 320.0)
}

test "the ghosts start on, and their button or G hides or shows them, once if it's held" {
  tab = open_tab("/")
  expect tab.attribute("Ghosts", "aria-pressed") == "true"
  tab.key_down("g")
  tab.key_repeat("g")
  tab.key_up("g")
  expect tab.attribute("Ghosts", "aria-pressed") == "false"
  tab.click("Ghosts")
  expect tab.attribute("Ghosts", "aria-pressed") == "true"
}

test "the strip names its months, and has stitches and a thread once the year is painted" {
  set_time_limit(20m)
  tab = open_undrawn()
  expect tab.texts(css(".months > *")) == ["Year 1 March", "April"]
  strip = tab.bounding_box(css(".strip canvas"))
  april = tab.bounding_box(css(".months > :last-child"))
  expect april.x.is_near(strip.x + 24.0 * strip.height / 40.0, 1.0)

  // Madder is buried, so its own wool is brown where its thread is green.
  dab(tab, 3.5, 3.5)
  tab.click("Late snow")
  for (column, row) in opening_sites(:madder) { dab(tab, column, row, times: 14) }
  tab.click("Hurry the days")
  skip(tab, 1.6s)
  (gold, white) = (color_on_strip(tab, 38, 1.0), color_on_strip(tab, 38, 3.0))
  expect gold.is_dyed(:saffron) and min(white.r, white.b) > 240
  for pick in [37, 39] {
    expect color_on_strip(tab, pick, 1.0).r < 40 and color_on_strip(tab, pick, 3.0).r < 40
  }

  (madder, saffron, wool) =
    (thread(tab, 38, :madder), thread(tab, 38, :saffron), stitch(tab, 38, 1))
  expect madder.g > madder.r + 30 and 150 > wool.r > wool.g > wool.b
  expect 150 > saffron.r > saffron.g > 80
  expect thread(tab, 37, :madder).g < 50
}

test "601 of snow is plainly unlike 600, and an elk in a drift is sunk to its belly" {
  set_time_limit(20m)
  tab = open_undrawn()
  tab.click("Late snow")

  // A dab leaves 100 at its center, 65 beside it, and 9 at its corners.
  dab(tab, 2.5, 4.5, times: 6)
  dab(tab, 6.5, 4.5, times: 5)
  dab(tab, 7.5, 4.5)
  dab(tab, 7.5, 6.5, times: 4)

  elder = copy opening_poses()[ElkId { dye: :indigo, number: 0 }]
  dab(tab, elder.site.x, elder.site.y, times: 14)
  tab.press("g")
  skip(tab, 2s)
  for wadable in [color_on(tab, 2.5, 4.5), color_on_ribbon(tab, 2.5, 4.5)] {
    expect wadable.is_snow() and not wadable.is_drift()
  }

  expect color_on(tab, 6.5, 4.5).is_drift() and color_on_ribbon(tab, 6.5, 4.5).is_drift()

  // Only the drift has a dark edge.
  for (column, has_edge) in [(2.5, false), (6.5, true)] {
    rows = List.filled_by(13, k => 4.5 - F32(k) / 12)
    for colors in [
      rows.map(row => color_on(tab, F32(column), row)),
      rows.map(row => color_on_ribbon(tab, F32(column), row)),
    ] {
      expect colors.any(color => color.lightness() < 140 and color.b > color.r) == has_edge
    }
  }

  // The top of its blanket is now where its legs were.
  expect color_on(tab, elder.site.x + 0.1, elder.site.y, 0.3).is_dyed(:indigo)
  expect not color_on(tab, elder.site.x + 0.1, elder.site.y, 0.78).is_dyed(:indigo)
}

test "the upper slope is mostly white in spring, and so is its part of the ribbon" {
  set_time_limit(20m)
  tab = open_undrawn()
  tab.resize(1280, 760)
  tab.type("Place in the valley", "27")
  skip(tab, 1s)
  slope = List.filled_by(60, k => color_on(tab, 26.2 + F32(k % 10) / 2, 4.5 + F32(k / 10) * 1.2))
  expect slope.count(color => color.is_white()) > 36
  expect slope.count(color => color.is_drift()) > 54
  expect color_on_ribbon(tab, 30, 6).is_white()
}

// Where an elk's back would be if it hadn't sunk.
fn back_of(tab: BrowserTab, pose: Pose) -> Color {
  color_on(tab, pose.site.x, pose.site.y, 0.7 * pose.size)
}

// Just outside its bead, on either side.
fn rim_of(tab: BrowserTab, pose: Pose) -> List<Color> {
  [-0.55, 0.55].map(across => color_on_ribbon(tab, pose.site.x + F32(across), pose.site.y))
}

test "the chosen herd's ghosts are pale, and every herd's are rings, until G hides them" {
  set_time_limit(20m)
  tab = open_undrawn()
  tab.click("Late snow")
  poses = opening_poses()
  (madder, indigo) = (ElkId { dye: :madder, number: 0 }, ElkId { dye: :indigo, number: 0 })

  // These two sink, and their ghosts are left standing.
  for id in [madder, indigo] { dab(tab, poses[id].site.x, poses[id].site.y, times: 14) }

  skip(tab, 2s)
  (ghost, unchosen) = (back_of(tab, poses[madder]), back_of(tab, poses[indigo]))
  rings = Map.of(poses.keys(), id => (id, rim_of(tab, poses[id])))
  labels = tab.texts(css(".herd"))

  tab.press("g")
  skip(tab, 0s)
  behind = back_of(tab, poses[madder])
  expect ghost.g > 190 and ghost.r < behind.r - 40 and ghost.b > ghost.r
  expect back_of(tab, poses[indigo]) == unchosen and tab.texts(css(".herd")) == labels
  for dye in Dye.all {
    expect rings.any((id, ring) => id.dye == dye and ring != rim_of(tab, poses[id]))
  }
}

test "a year that's only wiped has no comparison or August line, and isn't painted in the almanac" {
  set_time_limit(20m)
  tab = open_undrawn()
  tab.click("Wipe")
  tab.click("Hurry the days")
  for column in [8.5, 19.5, 26.5] { dab(tab, F32(column), 6.5) }
  tab.point_at(css(".painting"), 600.0, 260.0)
  tab.pointer_down()
  wait(47s)
  expect tab.has_text(css(".date"), "August") and not tab.has_text(css("body"), "Your painting")
  expect tab.texts(css(".herd > b")) == ["92% fresh", "73% fresh", "51% fresh"]
  expect tab.count(css(".left-alone")) == 0

  wait(30s)
  tab.pointer_up()
  tab.press("a")
  expect tab.texts(css(".almanac header")) == ["Year 1 · a steady spring Not painted"]
}

test "all three brushes can be chosen at 320 pixels wide, and the toolbar keeps to one row" {
  set_time_limit(20m)
  tab = open_blank_tab()
  tab.add_touch_screen()
  tab.visit("/")
  for width in [1280, 1120, 780, 500, 412, 320] {
    tab.resize(width, 640)
    expect tab.bounding_box(css(".toolbar")).height < 50.0
    expect width < 780 or tab.bounding_box(css(".toolbar")).y < 20.0
  }

  expect not tab.overflows_horizontally(css("html, .paints button"))
  for label in ["Wipe", "Late snow", "Sunshine"] {
    box = tab.bounding_box(label)
    expect box.x >= 0.0 and box.x + box.width <= 320.0 and min(box.width, box.height) >= 44.0
    tab.tap(label)
    expect tab.texts(css(".paints [aria-pressed=true]")) == [label]
  }
}

// From below its belly to above its back.
fn down_through(tab: BrowserTab, pose: Pose) -> List<Color> {
  List.filled_by(16, k => color_on(tab, pose.site.x, pose.site.y, (0.35 + F32(k) / 27) * pose.size))
}

test "a ghost stands out from grass, from snow that can be waded, and from a drift" {
  set_time_limit(20m)
  tab = open_undrawn()
  tab.type("Place in the valley", "27")
  wait(1s)

  // A wall holds Madder back for 240 ticks, while its ghosts climb on.
  tab.click("Late snow")
  for row in 0..12 { dab(tab, 22.5, F32(row) + 0.5, times: 10) }

  tab.click("Hurry the days")
  wait(6s)
  tab.click("Pause")
  var alone = opening_valleys()
  pass_until(edit alone, 1, 800)
  ghost = copy Troupe(alone.painted).poses[ElkId { dye: :madder, number: 0 }]
  (column, row) = (ghost.site.x, ghost.site.y - 1.2)
  for (dabs, is_snow, is_drift) in [(0, false, false), (5, true, false), (9, true, true)] {
    dab(tab, column, row, times: dabs)
    skip(tab, 2s)
    shown = down_through(tab, ghost)
    tab.press("g")
    skip(tab, 0s)
    behind = down_through(tab, ghost)
    tab.press("g")
    expect (behind[8].is_snow(), behind[8].is_drift()) == (is_snow, is_drift)

    // Its body is another color, and its outline is much darker.
    expect (shown[8].r - behind[8].r).abs() + (shown[8].b - behind[8].b).abs() > 50
    expect shown.any(color => color.lightness() < behind[8].lightness() - 50)
  }
}
