// What the painting shows: its sky, its slope, its snow and its elk.
import test_tabs { css }
import ../paint/puppets { ElkId }
import ../paint/tufts
import ../rules/herd { Dye }
import ./looking { color_in_sky, color_on, color_on_ribbon }
import ./viewer { dab, open_undrawn, open_valley, opening_poses, skip }

with test_tabs

test "the sky has a sun and geese, above snowy peaks and wooded hills" {
  set_time_limit(20m)
  tab = open_valley()
  sun = color_in_sky(tab, -8.7, 3.9)
  expect sun.r > 235 and sun.b < 120
  flight_path = List.filled_by(40, k => color_in_sky(tab, F32(k) / -10, 3.6))
  expect flight_path.any(color => color.b < 130)
  expect color_in_sky(tab, -3.9, 3.7).is_snow()
  hills = color_in_sky(tab, -11, 0.1)
  expect hills.r + 25 < hills.b < 160
}

test "the slope goes from old grass through tender grass to snow, and the thaw climbs it" {
  set_time_limit(20m)
  tab = open_valley()
  expect color_on(tab, 3, 5).is_old_grass()
  expect color_on(tab, 20.5, 10.5).is_tender_grass()
  expect color_on(tab, 24, 7.2).is_snow() and color_on(tab, 25.4, 7.2).is_drift()
  expect color_on(tab, 21, 2.5).is_blue()

  tab.click("Hurry the days")
  skip(tab, 2.6s)
  expect color_on(tab, 25, 7.2).is_tender_grass()
}

test "rocks, trees and flowers stand on the slope, each in its season" {
  set_time_limit(20m)
  tab = open_valley()
  rock = color_on(tab, 17.7, 10.6, 0.25)
  expect rock.b > rock.g and rock.r > rock.g

  // A spruce's lowest bough shows dark against the snow, and an aspen's crown green against a peak.
  expect [0.24, 0.28, 0.32, 0.36].any(height => {
    bough = color_on(tab, 26.7, 1.32, F32(height))
    bough.r < 90 and bough.g > bough.r + 25
  })

  crown = color_on(tab, 19.7, 0.8, 1.7)
  expect crown.g > crown.b + 60

  // Only petals are this red, where the grass is green.
  flowers = tufts.scatter()
    .filter(tuft => 12 < tuft.site.x < 14.5 and tuft.site.y > 11 and tuft.seed > 0.45)
  expect flowers.any(tuft => color_on(tab, tuft.site.x, tuft.site.y, 0.3).r > 200)
}

test "the year turns gold and then white, and its score is kept in the next" {
  set_time_limit(20m)
  tab = open_valley()
  tab.click("Hurry the days")
  skip(tab, 56s)
  expect tab.has_text(css(".date"), "October")
  crown = color_on(tab, 19.7, 0.8, 1.7)
  expect crown.r > crown.g > crown.b + 50

  skip(tab, 17s)
  expect tab.has_text(css(".date"), "January")
  expect color_on(tab, 21, 2.5).is_snow() and color_on(tab, 24, 8).is_snow()

  // Only a falling flake is white against the wooded hills.
  hills = List.filled_by(160, k => color_in_sky(tab, F32(k % 40) / 12 - 13, F32(k / 40) / 8))
  expect hills.any(color => color.r > 200)

  skip(tab, 4s)
  expect tab.is_visible("Year 2 · a patchy spring") and tab.is_visible("last year 92%")
}

test "the upper slope is mostly white in spring, and so is its part of the ribbon" {
  set_time_limit(20m)
  tab = open_undrawn()
  tab.resize(1280, 760)
  tab.type("Place in the valley", "27")
  skip(tab, 1s)
  slope = List.filled_by(60, k => color_on(tab, 26.2 + F32(k % 10) / 2, 4.5 + F32(k / 10) * 1.2))
  expect slope.count(color => color.is_white()) > 36
  expect slope.count(color => color.is_drift()) > 54
  expect color_on_ribbon(tab, 30, 6).is_white()
}

test "601 of snow is plainly unlike 600, and an elk in a drift is sunk to its belly" {
  set_time_limit(20m)
  tab = open_undrawn()
  tab.click("Late snow")

  // A dab leaves 100 at its center, 65 beside it, and 9 at its corners.
  dab(tab, 2.5, 4.5, times: 6)
  dab(tab, 6.5, 4.5, times: 5)
  dab(tab, 7.5, 4.5)
  dab(tab, 7.5, 6.5, times: 4)

  elder = copy opening_poses()[ElkId { dye: :indigo, number: 0 }]
  dab(tab, elder.site.x, elder.site.y, times: 14)
  tab.press("g")
  skip(tab, 2s)
  for wadable in [color_on(tab, 2.5, 4.5), color_on_ribbon(tab, 2.5, 4.5)] {
    expect wadable.is_snow() and not wadable.is_drift()
  }

  expect color_on(tab, 6.5, 4.5).is_drift() and color_on_ribbon(tab, 6.5, 4.5).is_drift()

  // Only the drift has a dark edge.
  for (column, has_edge) in [(2.5, false), (6.5, true)] {
    rows = List.filled_by(13, k => 4.5 - F32(k) / 12)
    for colors in [
      rows.map(row => color_on(tab, F32(column), row)),
      rows.map(row => color_on_ribbon(tab, F32(column), row)),
    ] {
      expect colors.any(color => color.lightness() < 140 and color.b > color.r) == has_edge
    }
  }

  // The top of its blanket is now where its legs were.
  expect color_on(tab, elder.site.x + 0.1, elder.site.y, 0.3).is_dyed(:indigo)
  expect not color_on(tab, elder.site.x + 0.1, elder.site.y, 0.78).is_dyed(:indigo)
}

test "elk stand where the world has them, and wear their herd's color" {
  set_time_limit(20m)
  tab = open_valley()
  poses = opening_poses()
  for dye in Dye.all {
    expect poses.any((id, pose) => {
      id.dye == dye and color_on(tab, pose.site.x, pose.site.y, 0.72 * pose.size).is_dyed(dye)
    })
  }

  // Most have their pale rump in sight, at the end that they're facing away from.
  rumps = poses.map(
    (_, pose) => color_on(
      tab,
      pose.site.x - 0.36 * pose.facing * pose.size,
      pose.site.y,
      0.7 * pose.size,
    )
  )
  expect rumps.count(rump => rump.r > 200 and rump.b > 150) > rumps.size / 2
}

test "a remembered stopover has a pennant, and the followed herd's route is sewn in" {
  set_time_limit(20m)
  tab = open_valley()
  expect color_on(tab, 27.62, 5.5, 0.72).is_dyed(:madder)
  expect color_on(tab, 26.62, 9.5, 0.72).is_dyed(:indigo)
  sewn = color_on(tab, 25, 6.5)
  expect sewn.r > sewn.b + 40
}
