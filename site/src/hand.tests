import random { Rng }
import test_tabs { BrowserTab, TestColor, css, open_tab, wait }
import ./places { church_site }
import ./rules/spot { Spot }
import ./viewer {
  any_east_of, begin_drag, color_near, drag, is_gray, is_green, is_sandy, is_white, nothing_to_undo,
  open_paused, open_valley, point_at, redraw, says, steer, stranded_warning, tap,
}
import ./world { World }

with test_tabs

const dust_settles = 1500ms

test "a drag shows a street, and letting go lays it with its lots" {
  set_time_limit(5m)
  tab = open_valley()
  (middle, lot) = (Spot { x: 70, y: 21 }, Spot { x: 71, y: 19 })
  begin_drag(tab, Spot { x: 70, y: 24 }, Spot { x: 70, y: 18 })
  redraw(tab)
  expect is_white(color_near(tab, middle))
  grass = color_near(tab, lot)
  expect is_green(grass)

  tab.pointer_up()
  tab.click("Road")
  drag(tab, Spot { x: 92, y: 24 }, Spot { x: 96, y: 24 })
  wait(dust_settles)
  redraw(tab)
  expect is_gray(color_near(tab, middle)) and not is_white(color_near(tab, middle))
  expect color_near(tab, lot).b > grass.b + 8
  expect is_sandy(color_near(tab, Spot { x: 95, y: 24 }))
}

test "a corner that holds up a house is ringed, and a tap widens it" {
  set_time_limit(5m)
  tab = open_valley()
  wait(10s)
  redraw(tab)
  var twin = World(1)
  twin.advance(10.5)
  wanted = twin.planner.wanted_corners(twin.town)
  corner =
    twin.town.land.spots_of(:tight_corner).last_where(at => wanted.has(at)) else panic("none")
  expect any_east_of(tab, corner, 3.8, 5.8, color => color.r > 230 and color.b < 100)
  bollard = color_near(tab, corner, east: 1.9, south: -1.9)
  expect bollard.r > bollard.g + 60

  tap(tab, corner)
  wait(dust_settles)
  redraw(tab)
  expect is_white(color_near(tab, corner))
  expect not any_east_of(tab, corner, 3.8, 5.8, color => color.r > 230 and color.b < 100)
}

test "a bay can be added in a field, but not in the old town" {
  set_time_limit(5m)
  tab = open_valley()
  plot = Spot { x: 47, y: 17 }
  tab.click("Parking")
  tap(tab, plot)
  redraw(tab)
  dusty = color_near(tab, plot, east: 3.0, south: 2.0)
  wait(dust_settles)
  redraw(tab)
  bay = color_near(tab, plot, east: 3.0, south: 2.0)
  expect bay.b > bay.g + 25 and dusty.r > bay.r + 20
  refusal = "A bay needs open ground, east of the old town."
  expect not tab.is_visible(refusal)
  tap(tab, Spot { x: 21, y: 21 })
  expect tab.is_visible(refusal)
}

test "a bay can be put on a free lot" {
  set_time_limit(5m)
  tab = open_paused()
  drag(tab, Spot { x: 70, y: 24 }, Spot { x: 70, y: 18 })
  tab.click("Parking")
  (lot, opposite) = (Spot { x: 71, y: 19 }, Spot { x: 69, y: 19 })
  tap(tab, lot)
  redraw(tab)
  bay = color_near(tab, lot, east: 3.0, south: 2.0)
  expect bay.b > bay.g + 25 and is_green(color_near(tab, opposite, east: 3.0, south: 2.0))
  expect not tab.is_visible("That lot is taken.")
}

test "a lot that's given or lived on takes no bay, and the page says why" {
  set_time_limit(5m)
  tab = open_valley()
  seconds = each(1, 40)
  wait(1s * seconds)
  tab.click("Pause")
  var twin = World(1)
  twin.advance(F64(seconds))
  one = twin.town.houses.first_where(
    other => other.lot() is not none and other.is_home() == (seconds == 40)
  ) else panic("no such house")
  lot = one.lot() else panic("no lot")
  redraw(tab)

  // The second place is where a bay's preview has its frame.
  before = [0.7, 5.0].map(east => color_near(tab, lot, east: east, south: -1.2))
  tab.click("Parking")
  tap(tab, lot)
  expect tab.is_visible("That lot is taken.")
  point_at(tab, lot)
  redraw(tab)
  expect [0.7, 5.0].map(east => color_near(tab, lot, east: east, south: -1.2)) == before
}

test "a tapped house shows its route and what it's doing, and the camera can follow it" {
  set_time_limit(5m)
  tab = open_valley()
  wait(10s)
  tab.click("Pause")
  var twin = World(1)
  twin.advance(10.0)
  now = twin.town.now
  one = twin.town.houses.first_where(other => 38 < other.spot_at(now).x < 50)
    else panic("no houses")
  tap(tab, one.spot_at(now))
  trailer = one.trailer() else panic("the leading house isn't rolling")
  expect says(tab, "{one.width} m wide. It's on trailer {trailer + 1},")
  redraw(tab)
  ahead = color_near(tab, one.spot_at(now + 6))
  expect ahead.r > ahead.b > ahead.g + 20

  tab.click("Follow")
  wait(5s)
  redraw(tab)
  expect viewer.has_roof_for(tab.color_at(css("canvas"), 552.0, 294.0), one.width)
  tab.click("Close")
  lotless = twin.town.houses.count(other => other.lot() is none)
  expect says(tab, "no lot yet for {lotless} houses.")
}

test "a shaky tap on a house selects it, and lays no street" {
  set_time_limit(5m)
  tab = open_paused()

  // The middle of a lot is equally near four corners, so a pixel's slip changes the nearest.
  (x, y) = viewer.pixel_of(F64(church_site.x * 7), F64(church_site.y * 7))
  tab.point_at(css("canvas"), x - 1.0, y)
  tab.pointer_down()
  tab.point_at(css("canvas"), x + 1.0, y)
  tab.pointer_up()
  expect says(tab, "The church, 10 m wide.")
}

test "a street that joins nothing gets a warning" {
  set_time_limit(5m)
  tab = open_valley()
  for (start, is_stranded) in [(Spot { x: 66, y: 24 }, false), (Spot { x: 72, y: 20 }, true)] {
    drag(tab, start, Spot { x: start.x, y: 12 })
    expect tab.is_visible(stranded_warning) == is_stranded
  }
}

test "a road that would leave too little room isn't previewed or laid, and the page says why" {
  set_time_limit(5m)
  tab = open_paused()
  tab.click("Road")
  refusal = "That would leave too little ground for lots."
  for row in 2..=18 by 4 {
    expect not tab.is_visible(refusal)
    begin_drag(tab, Spot { x: 36, y: row }, Spot { x: 96, y: row })
    if row >= 14 {
      redraw(tab)
      middle = Spot { x: 52, y: row }
      expect is_white(color_near(tab, middle)) == (row == 14)
      expect (color_near(tab, middle).r > color_near(tab, middle).g + 80) == (row == 18)
    }

    tab.pointer_up()
  }

  expect tab.is_visible(refusal)
  tab.click("Play")
  wait(dust_settles)
  redraw(tab)
  expect is_sandy(color_near(tab, Spot { x: 94, y: 14 }))
  expect is_green(color_near(tab, Spot { x: 94, y: 18 }))
}

test "only the main button builds" {
  set_time_limit(5m)
  tab = open_valley()

  // This puts an empty plot in the middle of the window, where a click lands.
  for key in ["+", "up"] { tab.press(key) }
  tab.click("Parking")
  for is_main in [false, true] {
    if is_main { tab.click(css("canvas")) } else { tab.right_click(css("canvas")) }
    wait(dust_settles)
    redraw(tab)
    ground = tab.color_at(css("canvas"), 553.0, 300.0)
    expect (ground.b > ground.g + 25) == is_main
  }
}

test "the camera's keys work whichever control has the focus" {
  set_time_limit(2m)
  tab = open_tab("/")
  others = ["Surveyor", "Another town", "How to play", "Zoom in"]
  for control in others + Tool.all.map(one => one.label) + game.Pace.all.map(one => one.label) {
    tab.press_in(control, "+")
    expect not tab.is_disabled("Zoom out")
    tab.press_in(control, "0")
    expect tab.is_disabled("Zoom out")
  }
}

test "an arrow key takes the camera off the house that it's following, and zooming doesn't" {
  set_time_limit(5m)
  tab = open_valley()
  tap(tab, church_site)
  tab.click("Follow")
  tab.scroll_by(css("canvas"), 20.0, -100.0)
  tab.press("+")
  expect tab.is_disabled("Follow")
  tab.press("right")
  expect not tab.is_disabled("Follow")
}

test "a street can be laid with the keyboard alone" {
  set_time_limit(5m)
  tab = open_valley()
  steer(tab, 25, -1)
  tab.press("e")
  steer(tab, 0, -6)
  redraw(tab)
  middle = Spot { x: 70, y: 21 }
  expect is_white(color_near(tab, middle))
  tab.press("e")
  wait(dust_settles)
  redraw(tab)
  expect is_gray(color_near(tab, middle)) and not is_white(color_near(tab, middle))
}

test "every tool can be used with the keyboard" {
  set_time_limit(5m)
  tab = open_valley()
  corner = World(1).town.land.spots_of(:tight_corner).last() else panic("no corners")
  plot = Spot { x: 47, y: 17 }
  var at = Spot { x: 45, y: 25 }
  for number, tool in Tool.all {
    tab.press("{number + 1}")
    stops: List<Spot> = match tool {
      :look => [church_site]
      :street => [Spot { x: 58, y: 16 }, Spot { x: 64, y: 16 }]
      :road => [Spot { x: 58, y: 12 }, Spot { x: 64, y: 12 }]
      :widen => [corner]
      :parking => [plot]
    }

    for stop in stops {
      steer(tab, stop.x - at.x, stop.y - at.y)
      tab.press("e")
      at = stop
    }
  }

  expect says(tab, "The church, 10 m wide.")
  tab.press("escape")
  wait(dust_settles)
  redraw(tab)
  expect is_gray(color_near(tab, Spot { x: 62, y: 16 }))
  expect is_sandy(color_near(tab, Spot { x: 62, y: 12 }))
  expect is_white(color_near(tab, corner))
  bay = color_near(tab, plot, east: 3.0, south: 2.0)
  expect bay.b > bay.g + 25
}

test "the pointer doesn't finish a line that the keys began" {
  set_time_limit(5m)
  tab = open_valley()
  steer(tab, 0, -10)
  for is_dropped in [true, false] {
    tab.press("e")
    steer(tab, 2, 0)
    if is_dropped { tab.right_click(css("canvas")) } else { tab.press("e") }
    expect tab.is_visible(stranded_warning) == not is_dropped
  }
}

// The colors in a grid over the east of the map, once the whole valley is back in view.
fn east_of_map(tab: BrowserTab) -> List<TestColor> {
  for key in ["escape", "0"] { tab.press(key) }
  redraw(tab)
  near = spot.everywhere.filter(at => 68 <= at.x <= 72 and 13 <= at.y <= 19)
  (near + [Spot { x: 60, y: 18 }, Spot { x: 46, y: 22 }]).map(at => color_near(tab, at, east: 1.0))
}

test "E lays the line that was begun, after any zoom or pan" {
  set_time_limit(10m)
  keys: List<Text> = each(["+", "+"], ["+", "+", "left", "left", "down"])
  tab = open_paused()
  bare = east_of_map(tab)
  steer(tab, 25, -7)
  tab.press("e")
  steer(tab, 0, -4)
  for key in keys + ["e"] { tab.press(key) }
  expect tab.is_visible(stranded_warning)
  laid = east_of_map(tab)

  // It's the only work, and just what a drag between those corners lays.
  for key in ["z", "z"] { tab.press(key) }
  expect tab.is_visible(nothing_to_undo)
  drag(tab, Spot { x: 70, y: 18 }, Spot { x: 70, y: 14 })
  expect east_of_map(tab) == laid and laid != bare
}

// Zooms or pans, in one of the ways that leave the tool alone.
fn move_view(tab: BrowserTab, edit rng: Rng) {
  match rng.below(6) {
    0 => if tab.is_enabled("Zoom in") { tab.click("Zoom in") }
    1 => {
      point_at(tab, Spot { x: 20, y: 30 })
      tab.scroll_by(css("canvas"), 0.0, -400.0)
    }
    2 => {
      for finger in 1..=2 {
        tab.finger_down(css("canvas"), 200.0 * F64(finger), 300.0, finger: finger)
      }

      tab.finger_move(css("canvas"), 700.0, 320.0, finger: 2)
      for finger in 1..=2 { tab.finger_up(finger: finger) }
    }
    else => tab.press(["+", "+", "+", "-", "left", "right", "up", "down"][rng.below(8)])
  }
}

test "however the view moves while the keys draw a line, it's the same line" {
  set_time_limit(10m)
  tab = open_valley(has_touch: true)
  tab.click("Pause")
  bare = east_of_map(tab)
  steer(tab, 25, -11)
  var rng = random.new(1), laid = List<List<TestColor>>()
  for round in 0..7 {
    // The lines go south and north by turns, and the first is drawn with the view left alone.
    tab.press("e")
    for key in List.filled(4, if round % 2 == 0 { "s" } else { "w" }) + ["e"] {
      for _ in 0..rng.below(min(round, 1) * 3 + 1) { move_view(tab, edit rng) }
      tab.press(key)
    }

    laid.push(east_of_map(tab))
    expect laid[round] == laid[0] and laid[0] != bare
    tab.press("z")
  }

  tab.press("z")
  expect tab.is_visible(nothing_to_undo)
}

test "with any tool, an E that would lay what isn't previewed only shows the cursor" {
  set_time_limit(10m)
  (corner, plot) = (Spot { x: 32, y: 24 }, Spot { x: 47, y: 17 })
  (label, at, report) = each(
    ("Look", corner, "Widening undone."),
    ("Widen", corner, "Widening undone."),
    ("Parking", plot, "Bay undone."),
  )
  tab = open_paused()
  tab.click(label)
  steer(tab, at.x - 45, at.y - 25)
  for hiding in ["escape", "pointer", "zoom"] {
    match hiding {
      "escape" => tab.press("escape")
      "pointer" => point_at(tab, Spot { x: 51, y: 31 })
      else => for key in ["+", "+", "+", "+", "+", "+", "down", "down", "down"] { tab.press(key) }
    }

    for key in ["e", "z"] { tab.press(key) }
    expect tab.is_visible(nothing_to_undo) and not tab.is_visible(report)

    // After the zoom, the cursor is in the middle of the window, which is in a field.
    for key in ["e", "z"] { tab.press(key) }
    expect tab.is_visible(report) == (hiding != "zoom" or label == "Parking")
    wait(6s)
  }
}

test "E doesn't end a line that the pointer is drawing, or one from another town" {
  set_time_limit(10m)
  tab = open_paused()
  if each(true, false) {
    begin_drag(tab, Spot { x: 64, y: 24 }, Spot { x: 64, y: 16 })
  } else {
    tab.press("e")
    steer(tab, 6, 0)
    for control in ["Another town", "Start"] { tab.press_in(control, "enter") }
  }

  for key in ["e", "z"] { tab.press(key) }
  expect tab.is_visible(nothing_to_undo)
}
