import test_tabs { open_tab }
import ./looking { color_on, open_valley, skip }

with test_tabs

test "a browser with no GPU is told so" {
  expect open_tab("/").is_visible("This page needs WebGPU.")
}

test "the slope goes from old grass through tender grass to snow, and the thaw climbs it" {
  set_time_limit(2m)
  tab = open_valley()
  expect color_on(tab, 3, 5).is_old_grass()
  expect color_on(tab, 20.5, 10.5).is_tender_grass()
  expect color_on(tab, 25.5, 0.5).is_snow()
  expect color_on(tab, 21, 2.5).is_blue()

  skip(tab, 10s)
  expect color_on(tab, 25.5, 0.5).is_tender_grass()
}
