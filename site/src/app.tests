// The page with and without a GPU. Its other tests are in page_tests/, a file for each subject.
import test_tabs { open_tab, wait }
import ./page_tests/looking { color_on }
import ./page_tests/viewer { hold_brush, open_valley, point_at_site, skip }

with test_tabs

test "a browser with no GPU is told so" {
  expect open_tab("/").is_visible("This page needs WebGPU.")
}

test "the valley is as it was left after the browser takes its GPU away" {
  set_time_limit(20m)
  tab = open_valley()
  tab.click("Late snow")
  hold_brush(tab, 5.5, 5.5, 1s)
  skip(tab, 1s)
  tab.lose_gpu(missing_for: 1s)
  skip(tab, 3s)
  expect color_on(tab, 5.5, 5.5).is_drift()
}

test "the brush does nothing while there's no GPU to show it" {
  set_time_limit(20m)
  tab = open_valley()
  tab.click("Late snow")
  tab.set_gpu_drawing(false)
  tab.lose_gpu(missing_for: 3s)
  wait(2.5s)
  expect tab.is_visible("This page needs WebGPU.")
  point_at_site(tab, 2.5, 5.5)
  tab.pointer_down()
  point_at_site(tab, 9.5, 5.5)
  tab.pointer_up()
  skip(tab, 3s)
  expect color_on(tab, 6, 5.5).is_old_grass()
}
