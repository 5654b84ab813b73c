import test_tabs { open_tab }
import ./looking { color_on, open_valley, skip }
import ./paint/tufts
import ./rules/herd { Dye }

with test_tabs

test "a browser with no GPU is told so" {
  expect open_tab("/").is_visible("This page needs WebGPU.")
}

test "the slope goes from old grass through tender grass to snow, and the thaw climbs it" {
  set_time_limit(2m)
  tab = open_valley()
  expect color_on(tab, 3, 5).is_old_grass()
  expect color_on(tab, 20.5, 10.5).is_tender_grass()
  expect color_on(tab, 25, 6.5).is_snow()
  expect color_on(tab, 21, 2.5).is_blue()

  skip(tab, 11s)
  expect color_on(tab, 25, 6.5).is_tender_grass()
}

test "elk stand where the world has them, and wear their herd's color" {
  set_time_limit(2m)
  tab = open_valley()
  poses = World().painting.troupe.poses
  for dye in Dye.all {
    expect poses.any((id, pose) => {
      id.dye == dye and color_on(tab, pose.site.x, pose.site.y, 0.72 * pose.size).is_dyed(dye)
    })
  }
}

test "rocks, trees and flowers stand on the slope, each in its season" {
  set_time_limit(2m)
  tab = open_valley()
  rock = color_on(tab, 17.7, 10.6, 0.25)
  expect rock.b > rock.g and rock.r > rock.g

  // A spruce's lowest bough shows dark against the snow, and an aspen's crown green against a peak.
  expect [0.24, 0.28, 0.32, 0.36].any(height => {
    bough = color_on(tab, 26.7, 1.32, F32(height))
    bough.r < 90 and bough.g > bough.r + 25
  })

  crown = color_on(tab, 19.7, 0.8, 1.7)
  expect crown.g > crown.b + 60

  // Only petals are this red, where the grass is green.
  flowers = tufts.scatter()
    .filter(tuft => 12 < tuft.site.x < 14.5 and tuft.site.y > 11 and tuft.seed > 0.45)
  expect flowers.any(tuft => color_on(tab, tuft.site.x, tuft.site.y, 0.3).r > 200)
}
