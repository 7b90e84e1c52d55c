// What the pointer does on the map. The keys are tested in page/keyboard.tests.
import test_tabs { css, wait }
import ./places { church_site }
import ./rules/spot { Spot }
import ./viewer {
  any_east_of, begin_drag, color_near, drag, dust_settles, is_gray, is_green, is_sandy, is_white,
  open_paused, open_valley, point_at, redraw, says, stranded_warning, tap,
}
import ./world { World }

with test_tabs

test "a drag shows a street, and letting go lays it with its lots" {
  set_time_limit(5m)
  tab = open_valley()
  (middle, lot) = (Spot { x: 70, y: 21 }, Spot { x: 71, y: 19 })
  begin_drag(tab, Spot { x: 70, y: 24 }, Spot { x: 70, y: 18 })
  redraw(tab)
  expect is_white(color_near(tab, middle))
  grass = color_near(tab, lot)
  expect is_green(grass)

  tab.pointer_up()
  tab.click("Road")
  drag(tab, Spot { x: 92, y: 24 }, Spot { x: 96, y: 24 })
  wait(dust_settles)
  redraw(tab)
  expect is_gray(color_near(tab, middle)) and not is_white(color_near(tab, middle))
  expect color_near(tab, lot).b > grass.b + 8
  expect is_sandy(color_near(tab, Spot { x: 95, y: 24 }))
}

test "a corner that holds up a house is ringed, and a tap widens it" {
  set_time_limit(5m)
  tab = open_valley()
  wait(10s)
  redraw(tab)
  var twin = World(1)
  twin.advance(10.5)
  wanted = twin.planner.wanted_corners(twin.town)
  corner =
    twin.town.land.spots_of(:tight_corner).last_where(at => wanted.has(at)) else panic("none")
  expect any_east_of(tab, corner, 3.8, 5.8, color => color.r > 230 and color.b < 100)
  bollard = color_near(tab, corner, east: 1.9, south: -1.9)
  expect bollard.r > bollard.g + 60

  tap(tab, corner)
  wait(dust_settles)
  redraw(tab)
  expect is_white(color_near(tab, corner))
  expect not any_east_of(tab, corner, 3.8, 5.8, color => color.r > 230 and color.b < 100)
}

test "a bay can be added in a field, but not in the old town" {
  set_time_limit(5m)
  tab = open_valley()
  plot = Spot { x: 47, y: 17 }
  tab.click("Parking")
  tap(tab, plot)
  redraw(tab)
  dusty = color_near(tab, plot, east: 3.0, south: 2.0)
  wait(dust_settles)
  redraw(tab)
  bay = color_near(tab, plot, east: 3.0, south: 2.0)
  expect bay.b > bay.g + 25 and dusty.r > bay.r + 20
  refusal = "A bay needs open ground, east of the old town."
  expect not tab.is_visible(refusal)
  tap(tab, Spot { x: 21, y: 21 })
  expect tab.is_visible(refusal)
}

test "a bay can be put on a free lot" {
  set_time_limit(5m)
  tab = open_paused()
  drag(tab, Spot { x: 70, y: 24 }, Spot { x: 70, y: 18 })
  tab.click("Parking")
  (lot, opposite) = (Spot { x: 71, y: 19 }, Spot { x: 69, y: 19 })
  tap(tab, lot)
  redraw(tab)
  bay = color_near(tab, lot, east: 3.0, south: 2.0)
  expect bay.b > bay.g + 25 and is_green(color_near(tab, opposite, east: 3.0, south: 2.0))
  expect not tab.is_visible("That lot is taken.")
}

test "a lot that's given or lived on takes no bay, and the page says why" {
  set_time_limit(5m)
  tab = open_valley()
  seconds = each(1, 40)
  wait(1s * seconds)
  tab.click("Pause")
  var twin = World(1)
  twin.advance(F64(seconds))
  one = twin.town.houses.first_where(
    other => other.lot() is not none and other.is_home() == (seconds == 40)
  ) else panic("no such house")
  lot = one.lot() else panic("no lot")
  redraw(tab)

  // The second place is where a bay's preview has its frame.
  before = [0.7, 5.0].map(east => color_near(tab, lot, east: east, south: -1.2))
  tab.click("Parking")
  tap(tab, lot)
  expect tab.is_visible("That lot is taken.")
  point_at(tab, lot)
  redraw(tab)
  expect [0.7, 5.0].map(east => color_near(tab, lot, east: east, south: -1.2)) == before
}

test "a tapped house shows its route and what it's doing, and the camera can follow it" {
  set_time_limit(5m)
  tab = open_valley()
  wait(10s)
  tab.click("Pause")
  var twin = World(1)
  twin.advance(10.0)
  now = twin.town.now
  one = twin.town.houses.first_where(other => 38 < other.spot_at(now).x < 50)
    else panic("no houses")
  tap(tab, one.spot_at(now))
  trailer = one.trailer() else panic("the leading house isn't rolling")
  expect says(tab, "{one.width} m wide. It's on trailer {trailer + 1},")
  redraw(tab)
  ahead = color_near(tab, one.spot_at(now + 6))
  expect ahead.r > ahead.b > ahead.g + 20

  tab.click("Follow")
  wait(5s)
  redraw(tab)
  expect viewer.has_roof_for(tab.color_at(css("canvas"), 552.0, 294.0), one.width)
  tab.click("Close")
  lotless = twin.town.houses.count(other => other.lot() is none)
  expect says(tab, "no lot yet for {lotless} houses.")
}

test "a shaky tap on a house selects it, and lays no street" {
  set_time_limit(5m)
  tab = open_paused()

  // The middle of a lot is equally near four corners, so a pixel's slip changes the nearest.
  (x, y) = viewer.pixel_of(F64(church_site.x * 7), F64(church_site.y * 7))
  tab.point_at(css("canvas"), x - 1.0, y)
  tab.pointer_down()
  tab.point_at(css("canvas"), x + 1.0, y)
  tab.pointer_up()
  expect says(tab, "The church, 10 m wide.")
}

test "a street that joins nothing gets a warning" {
  set_time_limit(5m)
  tab = open_valley()
  for (start, is_stranded) in [(Spot { x: 66, y: 24 }, false), (Spot { x: 72, y: 20 }, true)] {
    drag(tab, start, Spot { x: start.x, y: 12 })
    expect tab.is_visible(stranded_warning) == is_stranded
  }
}

test "a road that would leave too little room isn't previewed or laid, and the page says why" {
  set_time_limit(5m)
  tab = open_paused()
  tab.click("Road")
  refusal = "That would leave too little ground for lots."
  for row in 2..=18 by 4 {
    expect not tab.is_visible(refusal)
    begin_drag(tab, Spot { x: 36, y: row }, Spot { x: 96, y: row })
    if row >= 14 {
      redraw(tab)
      middle = Spot { x: 52, y: row }
      expect is_white(color_near(tab, middle)) == (row == 14)
      expect (color_near(tab, middle).r > color_near(tab, middle).g + 80) == (row == 18)
    }

    tab.pointer_up()
  }

  expect tab.is_visible(refusal)
  tab.click("Play")
  wait(dust_settles)
  redraw(tab)
  expect is_sandy(color_near(tab, Spot { x: 94, y: 14 }))
  expect is_green(color_near(tab, Spot { x: 94, y: 18 }))
}

test "only the mouse's main button builds" {
  set_time_limit(5m)
  tab = open_valley()

  // This puts an empty plot in the middle of the window, where a click lands.
  for key in ["+", "up"] { tab.press(key) }
  tab.click("Parking")
  for is_main in [false, true] {
    if is_main { tab.click(css("canvas")) } else { tab.right_click(css("canvas")) }
    wait(dust_settles)
    redraw(tab)
    ground = tab.color_at(css("canvas"), 553.0, 300.0)
    expect (ground.b > ground.g + 25) == is_main
  }
}
