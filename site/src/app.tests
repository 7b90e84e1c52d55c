import test_tabs { open_tab }
import ./rules/spot { Spot }
import ./viewer { color_near, has_roof_for, is_gray, is_green, is_sandy, open_valley, redraw }
import ./world { World }

with test_tabs

test "the first screen shows the valley" {
  set_time_limit(2m)
  tab = open_valley()
  redraw(tab)
  expect is_green(color_near(tab, Spot { x: 94, y: 24 }))
  expect is_sandy(color_near(tab, Spot { x: 90, y: 24 }))
  expect is_gray(color_near(tab, Spot { x: 35, y: 24 }))

  town = World(1).town
  for width in 5..=9 {
    one = town.houses.first_where(one => one.width == width) else panic("no such house")
    expect has_roof_for(color_near(tab, one.rest(), east: 0.7, south: -1.2), width)
  }

  // A tree by the avenue is darker than the grass beside it.
  tree = color_near(tab, Spot { x: 91, y: 23 }, east: 0.5)
  expect max(tree.r, tree.b) + 15 < tree.g < color_near(tab, Spot { x: 94, y: 23 }).g - 20
}

test "a browser with no GPU is told so" {
  expect open_tab("/").is_visible("This page needs WebGPU.")
}
