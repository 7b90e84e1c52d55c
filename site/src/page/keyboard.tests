// The keys for the camera and the cursor, and the lines that they draw.
import random { Rng }
import test_tabs { BrowserTab, TestColor, css, open_tab, wait }
import ../game
import ../places { church_site }
import ../rules/spot { Spot }
import ../tools { Tool }
import ../viewer {
  begin_drag, color_near, drag, dust_settles, is_gray, is_sandy, is_white, nothing_to_undo,
  open_paused, open_valley, point_at, redraw, says, steer, stranded_warning, tap,
}
import ../world { World }

with test_tabs

test "the camera's keys work whichever control has the focus" {
  set_time_limit(2m)
  tab = open_tab("/")
  others = ["Surveyor", "Another town", "How to play", "Zoom in"]
  for control in others + Tool.all.map(one => one.label) + game.Pace.all.map(one => one.label) {
    tab.press_in(control, "+")
    expect not tab.is_disabled("Zoom out")
    tab.press_in(control, "0")
    expect tab.is_disabled("Zoom out")
  }
}

test "an arrow key takes the camera off the house that it's following, and zooming doesn't" {
  set_time_limit(5m)
  tab = open_valley()
  tap(tab, church_site)
  tab.click("Follow")
  tab.scroll_by(css("canvas"), 20.0, -100.0)
  tab.press("+")
  expect tab.is_disabled("Follow")
  tab.press("right")
  expect not tab.is_disabled("Follow")
}

test "a street can be laid with the keyboard alone" {
  set_time_limit(5m)
  tab = open_valley()
  steer(tab, 25, -1)
  tab.press("e")
  steer(tab, 0, -6)
  redraw(tab)
  middle = Spot { x: 70, y: 21 }
  expect is_white(color_near(tab, middle))
  tab.press("e")
  wait(dust_settles)
  redraw(tab)
  expect is_gray(color_near(tab, middle)) and not is_white(color_near(tab, middle))
}

test "every tool can be used with the keyboard" {
  set_time_limit(5m)
  tab = open_valley()
  corner = World(1).town.land.spots_of(:tight_corner).last() else panic("no corners")
  plot = Spot { x: 47, y: 17 }
  var at = Spot { x: 45, y: 25 }
  for number, tool in Tool.all {
    tab.press("{number + 1}")
    stops: List<Spot> = match tool {
      :look => [church_site]
      :street => [Spot { x: 58, y: 16 }, Spot { x: 64, y: 16 }]
      :road => [Spot { x: 58, y: 12 }, Spot { x: 64, y: 12 }]
      :widen => [corner]
      :parking => [plot]
    }

    for stop in stops {
      steer(tab, stop.x - at.x, stop.y - at.y)
      tab.press("e")
      at = stop
    }
  }

  expect says(tab, "The church, 10 m wide.")
  tab.press("escape")
  wait(dust_settles)
  redraw(tab)
  expect is_gray(color_near(tab, Spot { x: 62, y: 16 }))
  expect is_sandy(color_near(tab, Spot { x: 62, y: 12 }))
  expect is_white(color_near(tab, corner))
  bay = color_near(tab, plot, east: 3.0, south: 2.0)
  expect bay.b > bay.g + 25
}

test "the pointer doesn't finish a line that the keys began" {
  set_time_limit(5m)
  tab = open_valley()
  steer(tab, 0, -10)
  for is_dropped in [true, false] {
    tab.press("e")
    steer(tab, 2, 0)
    if is_dropped { tab.right_click(css("canvas")) } else { tab.press("e") }
    expect tab.is_visible(stranded_warning) == not is_dropped
  }
}

// The colors in a grid over the east of the map, once the whole valley is back in view.
fn east_of_map(tab: BrowserTab) -> List<TestColor> {
  for key in ["escape", "0"] { tab.press(key) }
  redraw(tab)
  near = spot.everywhere.filter(at => 68 <= at.x <= 72 and 13 <= at.y <= 19)
  (near + [Spot { x: 60, y: 18 }, Spot { x: 46, y: 22 }]).map(at => color_near(tab, at, east: 1.0))
}

test "E lays the line that was begun, after any zoom or pan" {
  set_time_limit(10m)
  keys: List<Text> = each(["+", "+"], ["+", "+", "left", "left", "down"])
  tab = open_paused()
  bare = east_of_map(tab)
  steer(tab, 25, -7)
  tab.press("e")
  steer(tab, 0, -4)
  for key in keys + ["e"] { tab.press(key) }
  expect tab.is_visible(stranded_warning)
  laid = east_of_map(tab)

  // It's the only work, and just what a drag between those corners lays.
  for key in ["z", "z"] { tab.press(key) }
  expect tab.is_visible(nothing_to_undo)
  drag(tab, Spot { x: 70, y: 18 }, Spot { x: 70, y: 14 })
  expect east_of_map(tab) == laid and laid != bare
}

// Zooms or pans, in one of the ways that leave the tool alone.
fn move_view(tab: BrowserTab, edit rng: Rng) {
  match rng.below(6) {
    0 => if tab.is_enabled("Zoom in") { tab.click("Zoom in") }
    1 => {
      point_at(tab, Spot { x: 20, y: 30 })
      tab.scroll_by(css("canvas"), 0.0, -400.0)
    }
    2 => {
      for finger in 1..=2 {
        tab.finger_down(css("canvas"), 200.0 * F64(finger), 300.0, finger: finger)
      }

      tab.finger_move(css("canvas"), 700.0, 320.0, finger: 2)
      for finger in 1..=2 { tab.finger_up(finger: finger) }
    }
    else => tab.press(["+", "+", "+", "-", "left", "right", "up", "down"][rng.below(8)])
  }
}

test "however the view moves while the keys draw a line, it's the same line" {
  set_time_limit(10m)
  tab = open_valley(has_touch: true)
  tab.click("Pause")
  bare = east_of_map(tab)
  steer(tab, 25, -11)
  var rng = random.new(1), laid = List<List<TestColor>>()
  for round in 0..7 {
    // The lines go south and north by turns, and the first is drawn with the view left alone.
    tab.press("e")
    for key in List.filled(4, if round % 2 == 0 { "s" } else { "w" }) + ["e"] {
      for _ in 0..rng.below(min(round, 1) * 3 + 1) { move_view(tab, edit rng) }
      tab.press(key)
    }

    laid.push(east_of_map(tab))
    expect laid[round] == laid[0] and laid[0] != bare
    tab.press("z")
  }

  tab.press("z")
  expect tab.is_visible(nothing_to_undo)
}

test "with any tool, an E that would lay what isn't previewed only shows the cursor" {
  set_time_limit(10m)
  (corner, plot) = (Spot { x: 32, y: 24 }, Spot { x: 47, y: 17 })
  (label, at, report) = each(
    ("Look", corner, "Widening undone."),
    ("Widen", corner, "Widening undone."),
    ("Parking", plot, "Bay undone."),
  )
  tab = open_paused()
  tab.click(label)
  steer(tab, at.x - 45, at.y - 25)
  for hiding in ["escape", "pointer", "zoom"] {
    match hiding {
      "escape" => tab.press("escape")
      "pointer" => point_at(tab, Spot { x: 51, y: 31 })
      else => for key in ["+", "+", "+", "+", "+", "+", "down", "down", "down"] { tab.press(key) }
    }

    for key in ["e", "z"] { tab.press(key) }
    expect tab.is_visible(nothing_to_undo) and not tab.is_visible(report)

    // After the zoom, the cursor is in the middle of the window, which is in a field.
    for key in ["e", "z"] { tab.press(key) }
    expect tab.is_visible(report) == (hiding != "zoom" or label == "Parking")
    wait(6s)
  }
}

test "E doesn't end a line that the pointer is drawing, or one from another town" {
  set_time_limit(10m)
  tab = open_paused()
  if each(true, false) {
    begin_drag(tab, Spot { x: 64, y: 24 }, Spot { x: 64, y: 16 })
  } else {
    tab.press("e")
    steer(tab, 6, 0)
    for control in ["Another town", "Start"] { tab.press_in(control, "enter") }
  }

  for key in ["e", "z"] { tab.press(key) }
  expect tab.is_visible(nothing_to_undo)
}
