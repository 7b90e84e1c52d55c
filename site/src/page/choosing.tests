// Choosing a lot, on the page.
import test_tabs { BrowserTab, becomes_true, css }
import ../places {
  bend, bent_line, church_site, east_lot, hall_site, lot_past_bend, school_site, short_street,
  west_lot,
}
import ../rules/land { end_of }
import ../rules/spot { Spot }
import ../viewer {
  any_east_of, choose, color_near, drag, is_pink, is_red, is_white, open_paused,
  open_with_short_street, point_at, redraw, says, steer, stranded_warning, tap,
}
import ../world { World }

with test_tabs

const saved = "A lot is saved for it."

fn has_pin(tab: BrowserTab, lot: Spot) -> Bool { is_pink(color_near(tab, lot, south: -1.5)) }

test "a saved lot has a pin and a way in, and is refused to a bay and to another house" {
  set_time_limit(10m)
  tab = open_with_short_street()
  choose(tab, church_site, east_lot)
  expect says(tab, "The church, 10 m wide. {saved} It's too wide for a corner on its way.")
  redraw(tab)
  expect has_pin(tab, east_lot) and not has_pin(tab, west_lot)
  expect is_pink(color_near(tab, Spot { x: 70, y: 20 }))
  expect is_pink(color_near(tab, Spot { x: 57, y: 24 }))

  choose(tab, school_site, west_lot)
  expect tab.has_text(css(".toasts"), "It would block another house.")
  point_at(tab, east_lot)
  expect says(tab, "That lot is taken.")
  tab.click("Parking")
  tap(tab, east_lot)
  expect tab.has_text(css(".toasts"), "That lot is taken.")
  expect says(tab, "The school") and not says(tab, saved)
}

test "choosing again moves the pin, and Release takes it away" {
  set_time_limit(10m)
  tab = open_with_short_street()
  choose(tab, church_site, east_lot)
  choose(tab, church_site, west_lot)
  redraw(tab)
  expect has_pin(tab, west_lot) and not has_pin(tab, east_lot)
  tab.click("Release")
  expect not says(tab, saved) and not tab.is_visible("Release")

  // The hall has a route, so its lot isn't just saved.
  choose(tab, hall_site, east_lot)
  expect not says(tab, saved) and not tab.is_visible("Release")
  redraw(tab)
  expect has_pin(tab, east_lot) and not has_pin(tab, west_lot)
}

test "pointing at a lot shows whether it would be accepted" {
  set_time_limit(10m)
  tab = open_paused()
  drag(tab, bent_line[0], end_of(bent_line))
  tap(tab, church_site)
  tab.click("Choose lot")
  expect says(tab, "Tap a staked lot for it.")
  point_at(tab, lot_past_bend)
  redraw(tab)
  expect says(tab, "It couldn't get there.") and any_east_of(tab, lot_past_bend, 5.0, 6.3, is_red)
  tap(tab, lot_past_bend)
  expect tab.has_text(css(".toasts"), "It couldn't get there.")

  tab.click("Widen")
  tap(tab, bend)
  tab.click("Choose lot")
  point_at(tab, lot_past_bend)
  redraw(tab)
  expect says(tab, "It can have this lot.") and any_east_of(tab, lot_past_bend, 5.0, 6.3, is_white)
  tap(tab, lot_past_bend)
  expect says(tab, saved)
}

test "Escape, a tool or a tap elsewhere ends the choosing, but a refusal or a drag doesn't" {
  set_time_limit(10m)
  tab = open_with_short_street()
  tap(tab, church_site)
  tab.click("Choose lot")
  step = each("escape", "tool", "street", "refusal", "drag")
  match step {
    "escape" => tab.press("escape")
    "tool" => tab.click("Look")
    "street" => tap(tab, Spot { x: 70, y: 17 })
    "refusal" => tap(tab, Spot { x: 85, y: 15 })
    else => drag(tab, Spot { x: 44, y: 14 }, Spot { x: 50, y: 14 })
  }

  expect not tab.is_visible(stranded_warning)
  tap(tab, east_lot)
  tap(tab, church_site)
  expect says(tab, "The church") and says(tab, saved) == (step is "refusal" | "drag")
}

test "a house's setting out ends the choosing, and its pin stays until it's home" {
  set_time_limit(10m)
  tab = open_with_short_street()
  var twin = World(1)
  expect twin.order(short_street)
  id = twin.town.houses.find_where(
    one => one.is_waiting() and one.route is not none and one.width == 5
  ) else panic("no such house")
  expect twin.choose(id, east_lot) is none
  choose(tab, twin.town.houses[id].rest(), east_lot)
  tab.click("Choose lot")
  tab.click("Play")
  expect becomes_true(60s, () => says(tab, "It's on trailer"))
  expect not tab.is_visible("Choose lot") and not says(tab, "Tap a staked lot")
  tab.click("Send first")
  expect tab.is_checked("Send first")
  redraw(tab)
  expect has_pin(tab, east_lot)
  expect becomes_true(60s, () => says(tab, "It's home."))
  redraw(tab)
  expect not has_pin(tab, east_lot) and not tab.is_visible("Choose lot")
  expect not tab.is_visible("Send first")
}

test "a lot can be chosen and released, and a house flagged, with the keyboard alone" {
  set_time_limit(10m)
  tab = open_with_short_street()
  tab.press("1")
  steer(tab, church_site.x - 45, church_site.y - 25)
  tab.press("e")

  // A tool that draws lines doesn't begin one.
  for key in ["2", "c"] { tab.press(key) }
  steer(tab, east_lot.x - church_site.x, east_lot.y - church_site.y)
  expect says(tab, "It can have this lot.")
  tab.press("e")
  expect says(tab, saved)
  tab.press("r")
  expect says(tab, "The church") and not says(tab, saved)
  for is_on in [true, false] {
    tab.press("f")
    expect tab.is_checked("Send first") == is_on
  }
}
