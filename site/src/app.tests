import test_tabs { open_tab }
import ./rules/spot { Spot }
import ./viewer { color_near, is_gray, is_green, is_sandy, open_valley, redraw }

with test_tabs

test "the first screen shows the valley" {
  set_time_limit(2m)
  tab = open_valley()
  redraw(tab)
  expect is_green(color_near(tab, Spot { x: 94, y: 24 }))
  expect is_sandy(color_near(tab, Spot { x: 90, y: 24 }))
  expect is_gray(color_near(tab, Spot { x: 35, y: 24 }))
}

test "a browser with no GPU is told so" {
  expect open_tab("/").is_visible("This page needs WebGPU.")
}
