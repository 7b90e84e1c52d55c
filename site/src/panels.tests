import test_tabs { BrowserTab, TestColor, becomes_true, css }
import ./rules/spot { Spot }
import ./viewer { any_east_of, color_near, is_white, open_valley, point_at, redraw, steer, tap }
import ./world { World }

with test_tabs

// These are in town 1. The lots are at the far end of the short street.
const church = Spot { x: 21, y: 23 }
const hall = Spot { x: 25, y: 9 }
const school = Spot { x: 29, y: 39 }
const east_lot = Spot { x: 71, y: 15 }
const west_lot = Spot { x: 69, y: 15 }

const saved = "A lot is saved for it."

fn open_paused() -> BrowserTab {
  tab = open_valley()
  tab.click("Pause")
  tab
}

fn drag(tab: BrowserTab, from: Spot, to: Spot) {
  point_at(tab, from)
  tab.pointer_down()
  point_at(tab, to)
  tab.pointer_up()
}

fn with_short_street() -> BrowserTab {
  tab = open_paused()
  drag(tab, Spot { x: 70, y: 24 }, Spot { x: 70, y: 14 })
  tab
}

fn choose(tab: BrowserTab, house: Spot, lot: Spot) {
  tap(tab, house)
  tab.click("Choose lot")
  tap(tab, lot)
}

fn says(tab: BrowserTab, words: Str) -> Bool { tab.has_text(css(".foreman"), words) }

fn is_pink(color: TestColor) -> Bool { color.r > color.b > color.g + 40 }

fn is_red(color: TestColor) -> Bool { color.r > color.g + 80 and not is_pink(color) }

fn is_yellow(color: TestColor) -> Bool { color.r > 230 and color.g > 170 and color.b < 100 }

fn has_pin(tab: BrowserTab, lot: Spot) -> Bool { is_pink(color_near(tab, lot, south: -1.5)) }

test "a saved lot has a pin and a way in, and is refused to a bay and to another house" {
  set_time_limit(10m)
  tab = with_short_street()
  choose(tab, church, east_lot)
  expect says(tab, "The church, 10 m wide. {saved} It's too wide for a corner on its way.")
  redraw(tab)
  expect has_pin(tab, east_lot) and not has_pin(tab, west_lot)
  expect is_pink(color_near(tab, Spot { x: 70, y: 20 }))
  expect is_pink(color_near(tab, Spot { x: 57, y: 24 }))

  choose(tab, school, west_lot)
  expect tab.has_text(css(".toasts"), "It would block another house.")
  point_at(tab, east_lot)
  expect says(tab, "That lot is taken.")
  tab.click("Parking")
  tap(tab, east_lot)
  expect tab.has_text(css(".toasts"), "That lot is taken.")
  expect says(tab, "The school") and not says(tab, saved)
}

test "choosing again moves the pin, and Release takes it away" {
  set_time_limit(10m)
  tab = with_short_street()
  choose(tab, church, east_lot)
  choose(tab, church, west_lot)
  redraw(tab)
  expect has_pin(tab, west_lot) and not has_pin(tab, east_lot)
  tab.click("Release")
  expect not says(tab, saved) and not tab.is_visible("Release")

  // The hall has a route, so its lot isn't just saved.
  choose(tab, hall, east_lot)
  expect not says(tab, saved) and not tab.is_visible("Release")
  redraw(tab)
  expect has_pin(tab, east_lot) and not has_pin(tab, west_lot)
}

test "pointing at a lot shows whether it would be accepted" {
  set_time_limit(10m)
  tab = open_paused()
  (bend, lot) = (Spot { x: 64, y: 16 }, Spot { x: 67, y: 15 })
  drag(tab, Spot { x: 64, y: 24 }, Spot { x: 68, y: 16 })
  tap(tab, church)
  tab.click("Choose lot")
  expect says(tab, "Tap a staked lot for it.")
  point_at(tab, lot)
  redraw(tab)
  expect says(tab, "It couldn't get there.") and any_east_of(tab, lot, 5.0, 6.3, is_red)
  tap(tab, lot)
  expect tab.has_text(css(".toasts"), "It couldn't get there.")

  tab.click("Widen")
  tap(tab, bend)
  tab.click("Choose lot")
  point_at(tab, lot)
  redraw(tab)
  expect says(tab, "It can have this lot.") and any_east_of(tab, lot, 5.0, 6.3, is_white)
  tap(tab, lot)
  expect says(tab, saved)
}

test "Escape, a tool or a tap elsewhere ends the choosing, but a refusal or a drag doesn't" {
  set_time_limit(10m)
  tab = with_short_street()
  tap(tab, church)
  tab.click("Choose lot")
  step = each("escape", "tool", "street", "refusal", "drag")
  match step {
    "escape" => tab.press("escape")
    "tool" => tab.click("Look")
    "street" => tap(tab, Spot { x: 70, y: 17 })
    "refusal" => tap(tab, Spot { x: 85, y: 15 })
    else => drag(tab, Spot { x: 44, y: 14 }, Spot { x: 50, y: 14 })
  }

  expect not tab.is_visible("No house can get there until it's joined to a road.")
  tap(tab, east_lot)
  tap(tab, church)
  expect says(tab, "The church") and says(tab, saved) == (step is "refusal" | "drag")
}

test "setting out ends the choosing, and the pin stays until the house is home" {
  set_time_limit(10m)
  tab = with_short_street()
  var twin = World(1)
  expect twin.order(:street(Spot { x: 70, y: 24 }.line_to(Spot { x: 70, y: 14 })))
  id = twin.town.houses.find_where(
    one => one.is_waiting() and one.way is not none and one.width == 5
  ) else panic("no such house")
  expect twin.choose(id, east_lot) is none
  choose(tab, twin.town.houses[id].rest(), east_lot)
  tab.click("Choose lot")
  tab.click("Play")
  expect becomes_true(60s, () => says(tab, "It's on trailer"))
  expect not tab.is_visible("Choose lot") and not says(tab, "Tap a staked lot")
  tab.click("Send first")
  expect tab.is_checked("Send first")
  redraw(tab)
  expect has_pin(tab, east_lot)
  expect becomes_true(60s, () => says(tab, "It's home."))
  redraw(tab)
  expect not has_pin(tab, east_lot) and not tab.is_visible("Choose lot")
  expect not tab.is_visible("Send first")
}

test "a lot can be chosen and released, and a house flagged, with the keyboard alone" {
  set_time_limit(10m)
  tab = with_short_street()
  tab.press("1")
  steer(tab, church.x - 45, church.y - 25)
  tab.press("e")

  // A tool that draws lines doesn't begin one.
  for key in ["2", "c"] { tab.press(key) }
  steer(tab, east_lot.x - church.x, east_lot.y - church.y)
  expect says(tab, "It can have this lot.")
  tab.press("e")
  expect says(tab, saved)
  tab.press("r")
  expect says(tab, "The church") and not says(tab, saved)
  for is_on in [true, false] {
    tab.press("f")
    expect tab.is_checked("Send first") == is_on
  }
}

test "the browser asks before a reload throws away a flag or a choice, unless that was refused" {
  set_time_limit(10m)
  tab = open_paused()
  (house, is_flagged) = each((hall, false), (church, false), (church, true))
  choose(tab, house, Spot { x: 85, y: 15 })
  if is_flagged { tab.click("Send first") }
  tab.reload()
  expect tab.browser_messages().has("Leave site?") == (house == hall or is_flagged)
}

test "a flagged house wears a flag, and the foreman and a double ring say what holds it up" {
  set_time_limit(10m)
  tab = open_paused()
  (its_corner, other_corner) = (Spot { x: 32, y: 24 }, Spot { x: 32, y: 40 })
  for is_on in [true, false] {
    tap(tab, church)
    tab.click("Send first")
    tab.click("Close")
    expect says(tab, "The church is held up. Tap the double yellow ring to widen") == is_on
    redraw(tab)
    expect is_pink(color_near(tab, church, east: 2.0, south: -9.6)) == is_on
    expect any_east_of(tab, its_corner, 7.8, 9.8, is_yellow) == is_on
    expect any_east_of(tab, other_corner, 3.8, 5.8, is_yellow)
    expect not any_east_of(tab, other_corner, 7.8, 9.8, is_yellow)
  }
}

// Touches a spot while a phone's window shows the whole valley. This is worked out by hand.
fn touch(tab: BrowserTab, at: Spot) {
  scale = 390.0 / 730.0
  tab.finger_down(
    css("canvas"),
    195.0 + F64(at.x * 7 - 316) * scale,
    400.0 + F64(at.y * 7 - 172) * scale,
  )
  tab.finger_up()
}

test "both work on a phone, and all of the panel fits" {
  set_time_limit(10m)
  tab = test_tabs.open_blank_tab()
  tab.add_gpu()
  tab.add_touch_screen()
  tab.resize(390, 800)
  tab.set_frame_rate(4)
  tab.set_gpu_drawing(false)
  tab.visit("/")
  for control in ["Pause", "Show all"] { tab.tap(control) }
  touch(tab, hall)
  tab.tap("Choose lot")
  touch(tab, Spot { x: 85, y: 15 })
  expect says(tab, "The town hall") and not says(tab, "Tap a staked lot")
  tab.tap("Send first")
  expect tab.is_checked("Send first")
  for control in ["Choose lot", "Send first", "Follow", "Close"] {
    box = tab.bounding_box(control)
    expect 0.0 <= box.x and box.x + box.width <= 390.0
  }
}

test "the help explains both" {
  tab = test_tabs.open_tab("/")
  tab.press("?")
  expect tab.texts(css(".help b"))[1..] == ["Choose lot", "Release", "Send first"]
}
