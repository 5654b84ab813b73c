// The elk of the valley left alone, on the painting and on the ribbon.
import test_tabs { BrowserTab, css, open_tab, wait }
import ../paint/puppets { ElkId, Pose, Troupe }
import ../rules/fixtures { opening_day, pass_until }
import ../rules/herd { Dye }
import ./looking { Color, color_on, color_on_ribbon }
import ./viewer { dab, open_undrawn, opening_poses, skip }

with test_tabs

// Where an elk's back would be if it hadn't sunk.
fn back_of(tab: BrowserTab, pose: Pose) -> Color {
  color_on(tab, pose.site.x, pose.site.y, 0.7 * pose.size)
}

// Just outside its bead, on either side.
fn rim_of(tab: BrowserTab, pose: Pose) -> List<Color> {
  [-0.55, 0.55].map(across => color_on_ribbon(tab, pose.site.x + F32(across), pose.site.y))
}

// From below its belly to above its back.
fn down_through(tab: BrowserTab, pose: Pose) -> List<Color> {
  List.filled_by(16, k => color_on(tab, pose.site.x, pose.site.y, (0.35 + F32(k) / 27) * pose.size))
}

test "the ghosts start on, and their button or G hides or shows them, once if it's held" {
  tab = open_tab("/")
  expect tab.attribute("Ghosts", "aria-pressed") == "true"
  tab.key_down("g")
  tab.key_repeat("g")
  tab.key_up("g")
  expect tab.attribute("Ghosts", "aria-pressed") == "false"
  tab.click("Ghosts")
  expect tab.attribute("Ghosts", "aria-pressed") == "true"
}

test "the chosen herd's ghosts are pale, and every herd's are rings, until G hides them" {
  set_time_limit(20m)
  tab = open_undrawn()
  tab.click("Late snow")
  poses = opening_poses()
  (madder, indigo) = (ElkId { dye: :madder, number: 0 }, ElkId { dye: :indigo, number: 0 })

  // These two sink, and their ghosts are left standing.
  for id in [madder, indigo] { dab(tab, poses[id].site.x, poses[id].site.y, times: 14) }

  skip(tab, 2s)
  (ghost, unchosen) = (back_of(tab, poses[madder]), back_of(tab, poses[indigo]))
  rings = Map.of(poses.keys(), id => (id, rim_of(tab, poses[id])))
  labels = tab.texts(css(".herd"))

  tab.press("g")
  skip(tab, 0s)
  behind = back_of(tab, poses[madder])
  expect ghost.g > 190 and ghost.r < behind.r - 40 and ghost.b > ghost.r
  expect back_of(tab, poses[indigo]) == unchosen and tab.texts(css(".herd")) == labels
  for dye in Dye.all {
    expect rings.any((id, ring) => id.dye == dye and ring != rim_of(tab, poses[id]))
  }
}

test "a ghost stands out from grass, from snow that can be waded, and from a drift" {
  set_time_limit(20m)
  tab = open_undrawn()
  tab.type("Place in the valley", "27")
  wait(1s)

  // A wall holds Madder back for 240 ticks, while its ghosts climb on.
  tab.click("Late snow")
  for row in 0..12 { dab(tab, 22.5, F32(row) + 0.5, times: 10) }

  tab.click("Hurry the days")
  wait(6s)
  tab.click("Pause")
  var alone = opening_day()
  pass_until(edit alone, 1, 800)
  ghost = copy Troupe(alone.painted).poses[ElkId { dye: :madder, number: 0 }]
  (column, row) = (ghost.site.x, ghost.site.y - 1.2)
  for (dabs, is_snow, is_drift) in [(0, false, false), (5, true, false), (9, true, true)] {
    dab(tab, column, row, times: dabs)
    skip(tab, 2s)
    shown = down_through(tab, ghost)
    tab.press("g")
    skip(tab, 0s)
    behind = down_through(tab, ghost)
    tab.press("g")
    expect (behind[8].is_snow(), behind[8].is_drift()) == (is_snow, is_drift)

    // Its body is another color, and its outline is much darker.
    expect (shown[8].r - behind[8].r).abs() + (shown[8].b - behind[8].b).abs() > 50
    expect shown.any(color => color.lightness() < behind[8].lightness() - 50)
  }
}
