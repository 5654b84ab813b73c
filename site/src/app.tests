import test_tabs { open_tab }
import ./looking { color_on, open_valley, skip }
import ./rules/herd { Dye }

with test_tabs

test "a browser with no GPU is told so" {
  expect open_tab("/").is_visible("This page needs WebGPU.")
}

test "the slope goes from old grass through tender grass to snow, and the thaw climbs it" {
  set_time_limit(2m)
  tab = open_valley()
  expect color_on(tab, 3, 5).is_old_grass()
  expect color_on(tab, 20.5, 10.5).is_tender_grass()
  expect color_on(tab, 25.5, 0.5).is_snow()
  expect color_on(tab, 21, 2.5).is_blue()

  skip(tab, 10s)
  expect color_on(tab, 25.5, 0.5).is_tender_grass()
}

test "elk stand where the world has them, and wear their herd's color" {
  set_time_limit(2m)
  tab = open_valley()
  poses = World().painting.troupe.poses
  for dye in Dye.all {
    expect poses.any((id, pose) => {
      id.dye == dye and color_on(tab, pose.site.x, pose.site.y, 0.72 * pose.size).is_dyed(dye)
    })
  }
}
