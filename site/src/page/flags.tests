// Sending a house first, on the page.
import test_tabs
import ../places { church_site }
import ../rules/spot { Spot }
import ../viewer { any_east_of, color_near, is_pink, is_yellow, open_paused, redraw, says, tap }

with test_tabs

test "a flagged house wears a flag, and the foreman and a double ring say what holds it up" {
  set_time_limit(10m)
  tab = open_paused()
  (its_corner, other_corner) = (Spot { x: 32, y: 24 }, Spot { x: 32, y: 40 })
  for is_on in [true, false] {
    tap(tab, church_site)
    tab.click("Send first")
    tab.click("Close")
    expect says(tab, "The church is held up. Tap the double yellow ring to widen") == is_on
    redraw(tab)
    expect is_pink(color_near(tab, church_site, east: 2.0, south: -9.6)) == is_on
    expect any_east_of(tab, its_corner, 7.8, 9.8, is_yellow) == is_on
    expect any_east_of(tab, other_corner, 3.8, 5.8, is_yellow)
    expect not any_east_of(tab, other_corner, 7.8, 9.8, is_yellow)
  }
}

test "the foreman asks for a street when a house that has no lot is flagged" {
  set_time_limit(10m)
  tab = open_paused()
  tap(tab, Spot { x: 19, y: 3 })
  expect says(tab, "The Underwick cottage, 5 m wide. It hasn't been given a lot yet.")
  for control in ["Send first", "Close"] { tab.click(control) }
  expect says(tab, "The Underwick cottage is held up. Drag a street out from a road in the east.")
}

test "the foreman asks for parking when a flagged house is held up for want of a bay" {
  set_time_limit(10m)
  tab = open_paused()
  tap(tab, Spot { x: 9, y: 25 })
  for control in ["Send first", "Close"] { tab.click(control) }
  request = "Add parking in the fields for the house with the double blue ring."
  expect says(tab, "The Whitton cottage is held up. {request}")
}
