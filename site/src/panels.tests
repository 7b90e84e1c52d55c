import random
import test_tabs { BoundingBox, BrowserTab, TestColor, becomes_true, css }
import ./places {
  bend, bent_line, church_site, east_lot, hall_site, lot_past_bend, school_site, short_line,
  short_street, west_lot,
}
import ./rules/land { end_of }
import ./rules/spot { Spot }
import ./tools
import ./viewer {
  any_east_of, begin_drag, choose, color_near, drag, is_green, is_pink, is_red, is_sandy, is_white,
  is_yellow, lay_short_street, news, nothing_to_undo, open_on_phone, open_paused, open_valley,
  open_with_short_street, point_at, redraw, says, steer, stranded_warning, tap, touch,
}
import ./world { World }

with test_tabs

const saved = "A lot is saved for it."

fn has_pin(tab: BrowserTab, lot: Spot) -> Bool { is_pink(color_near(tab, lot, south: -1.5)) }

test "a saved lot has a pin and a way in, and is refused to a bay and to another house" {
  set_time_limit(10m)
  tab = open_with_short_street()
  choose(tab, church_site, east_lot)
  expect says(tab, "The church, 10 m wide. {saved} It's too wide for a corner on its way.")
  redraw(tab)
  expect has_pin(tab, east_lot) and not has_pin(tab, west_lot)
  expect is_pink(color_near(tab, Spot { x: 70, y: 20 }))
  expect is_pink(color_near(tab, Spot { x: 57, y: 24 }))

  choose(tab, school_site, west_lot)
  expect tab.has_text(css(".toasts"), "It would block another house.")
  point_at(tab, east_lot)
  expect says(tab, "That lot is taken.")
  tab.click("Parking")
  tap(tab, east_lot)
  expect tab.has_text(css(".toasts"), "That lot is taken.")
  expect says(tab, "The school") and not says(tab, saved)
}

test "choosing again moves the pin, and Release takes it away" {
  set_time_limit(10m)
  tab = open_with_short_street()
  choose(tab, church_site, east_lot)
  choose(tab, church_site, west_lot)
  redraw(tab)
  expect has_pin(tab, west_lot) and not has_pin(tab, east_lot)
  tab.click("Release")
  expect not says(tab, saved) and not tab.is_visible("Release")

  // The hall has a route, so its lot isn't just saved.
  choose(tab, hall_site, east_lot)
  expect not says(tab, saved) and not tab.is_visible("Release")
  redraw(tab)
  expect has_pin(tab, east_lot) and not has_pin(tab, west_lot)
}

test "pointing at a lot shows whether it would be accepted" {
  set_time_limit(10m)
  tab = open_paused()
  drag(tab, bent_line[0], end_of(bent_line))
  tap(tab, church_site)
  tab.click("Choose lot")
  expect says(tab, "Tap a staked lot for it.")
  point_at(tab, lot_past_bend)
  redraw(tab)
  expect says(tab, "It couldn't get there.") and any_east_of(tab, lot_past_bend, 5.0, 6.3, is_red)
  tap(tab, lot_past_bend)
  expect tab.has_text(css(".toasts"), "It couldn't get there.")

  tab.click("Widen")
  tap(tab, bend)
  tab.click("Choose lot")
  point_at(tab, lot_past_bend)
  redraw(tab)
  expect says(tab, "It can have this lot.") and any_east_of(tab, lot_past_bend, 5.0, 6.3, is_white)
  tap(tab, lot_past_bend)
  expect says(tab, saved)
}

test "Escape, a tool or a tap elsewhere ends the choosing, but a refusal or a drag doesn't" {
  set_time_limit(10m)
  tab = open_with_short_street()
  tap(tab, church_site)
  tab.click("Choose lot")
  step = each("escape", "tool", "street", "refusal", "drag")
  match step {
    "escape" => tab.press("escape")
    "tool" => tab.click("Look")
    "street" => tap(tab, Spot { x: 70, y: 17 })
    "refusal" => tap(tab, Spot { x: 85, y: 15 })
    else => drag(tab, Spot { x: 44, y: 14 }, Spot { x: 50, y: 14 })
  }

  expect not tab.is_visible(stranded_warning)
  tap(tab, east_lot)
  tap(tab, church_site)
  expect says(tab, "The church") and says(tab, saved) == (step is "refusal" | "drag")
}

test "setting out ends the choosing, and the pin stays until the house is home" {
  set_time_limit(10m)
  tab = open_with_short_street()
  var twin = World(1)
  expect twin.order(short_street)
  id = twin.town.houses.find_where(
    one => one.is_waiting() and one.route is not none and one.width == 5
  ) else panic("no such house")
  expect twin.choose(id, east_lot) is none
  choose(tab, twin.town.houses[id].rest(), east_lot)
  tab.click("Choose lot")
  tab.click("Play")
  expect becomes_true(60s, () => says(tab, "It's on trailer"))
  expect not tab.is_visible("Choose lot") and not says(tab, "Tap a staked lot")
  tab.click("Send first")
  expect tab.is_checked("Send first")
  redraw(tab)
  expect has_pin(tab, east_lot)
  expect becomes_true(60s, () => says(tab, "It's home."))
  redraw(tab)
  expect not has_pin(tab, east_lot) and not tab.is_visible("Choose lot")
  expect not tab.is_visible("Send first")
}

test "a lot can be chosen and released, and a house flagged, with the keyboard alone" {
  set_time_limit(10m)
  tab = open_with_short_street()
  tab.press("1")
  steer(tab, church_site.x - 45, church_site.y - 25)
  tab.press("e")

  // A tool that draws lines doesn't begin one.
  for key in ["2", "c"] { tab.press(key) }
  steer(tab, east_lot.x - church_site.x, east_lot.y - church_site.y)
  expect says(tab, "It can have this lot.")
  tab.press("e")
  expect says(tab, saved)
  tab.press("r")
  expect says(tab, "The church") and not says(tab, saved)
  for is_on in [true, false] {
    tab.press("f")
    expect tab.is_checked("Send first") == is_on
  }
}

test "the browser asks before a reload throws away a flag or a choice, unless that was refused" {
  set_time_limit(10m)
  tab = open_paused()
  (house, is_flagged) = each((hall_site, false), (church_site, false), (church_site, true))
  choose(tab, house, Spot { x: 85, y: 15 })
  if is_flagged { tab.click("Send first") }
  tab.reload()
  expect tab.browser_messages().has("Leave site?") == (house == hall_site or is_flagged)
}

test "a flagged house wears a flag, and the foreman and a double ring say what holds it up" {
  set_time_limit(10m)
  tab = open_paused()
  (its_corner, other_corner) = (Spot { x: 32, y: 24 }, Spot { x: 32, y: 40 })
  for is_on in [true, false] {
    tap(tab, church_site)
    tab.click("Send first")
    tab.click("Close")
    expect says(tab, "The church is held up. Tap the double yellow ring to widen") == is_on
    redraw(tab)
    expect is_pink(color_near(tab, church_site, east: 2.0, south: -9.6)) == is_on
    expect any_east_of(tab, its_corner, 7.8, 9.8, is_yellow) == is_on
    expect any_east_of(tab, other_corner, 3.8, 5.8, is_yellow)
    expect not any_east_of(tab, other_corner, 7.8, 9.8, is_yellow)
  }
}

test "the foreman asks for a street when a house that has no lot is flagged" {
  set_time_limit(10m)
  tab = open_paused()
  tap(tab, Spot { x: 19, y: 3 })
  expect says(tab, "The Underwick cottage, 5 m wide. It hasn't been given a lot yet.")
  for control in ["Send first", "Close"] { tab.click(control) }
  expect says(tab, "The Underwick cottage is held up. Drag a street out from a road in the east.")
}

test "the foreman asks for parking when a flagged house is held up for want of a bay" {
  set_time_limit(10m)
  tab = open_paused()
  tap(tab, Spot { x: 9, y: 25 })
  for control in ["Send first", "Close"] { tab.click(control) }
  request = "Add parking in the fields for the house with the double blue ring."
  expect says(tab, "The Whitton cottage is held up. {request}")
}

test "both work on a phone, and all of the panel fits" {
  set_time_limit(10m)
  tab = open_on_phone()
  touch(tab, hall_site)
  tab.tap("Choose lot")
  touch(tab, Spot { x: 85, y: 15 })
  expect says(tab, "The town hall") and not says(tab, "Tap a staked lot")
  tab.tap("Send first")
  expect tab.is_checked("Send first")
  for control in ["Choose lot", "Send first", "Follow", "Close"] {
    box = tab.bounding_box(control)
    expect 0.0 <= box.x and box.x + box.width <= 390.0
  }
}

test "the help explains both, and Undo" {
  tab = test_tabs.open_tab("/")
  tab.press("?")
  expect tab.texts(css(".help b"))[1..] == ["Undo", "Choose lot", "Release", "Send first"]
  expect tab.count(css(".help dt", text: "Undo the latest work")) == 2
}

// The colors along the short street, and at the middle and the edge of each of its lots.
fn round_short_street(tab: BrowserTab) -> List<TestColor> {
  redraw(tab)
  var colors = List.filled_by(11, k => color_near(tab, Spot { x: 70, y: 14 + k }))
  for y in 15..=21 by 2 {
    for x in [69, 71] {
      colors += [0.0, 4.4].map(east => color_near(tab, Spot { x, y }, east: east))
    }
  }

  colors
}

test "Undo takes a street and its lots out of the picture, but none of the opening works" {
  set_time_limit(10m)
  tab = open_paused()
  tab.click("Undo")
  expect news(tab) == nothing_to_undo
  before = round_short_street(tab)
  lay_short_street(tab)
  laid = round_short_street(tab)
  expect laid[..10].all(color => not is_green(color)) and laid[11..] != before[11..]
  tab.click("Undo")
  expect news(tab) == "Street undone." and round_short_street(tab) == before
  expect is_green(before[3]) and is_sandy(before[10])
}

test "Z, Ctrl+Z and Cmd+Z undo, past a work that was refused and one that laid nothing" {
  set_time_limit(10m)
  tab = open_paused()
  tab.click("Road")
  drag(tab, Spot { x: 64, y: 24 }, Spot { x: 64, y: 8 })
  tab.click("Parking")
  tap(tab, Spot { x: 85, y: 15 })
  tab.click("Street")
  drag(tab, Spot { x: 60, y: 24 }, Spot { x: 68, y: 24 })
  tab.press("ctrl+shift+z")
  expect news(tab) == "That lot is taken."
  key = each("z", "ctrl+z", "meta+z")
  for words in ["Road undone.", nothing_to_undo] {
    tab.press_in("Surveyor", key)
    expect news(tab) == words
  }
}

test "each press takes back one work and names it, and so does a key that's held" {
  set_time_limit(10m)
  tab = open_paused()
  drag(tab, bent_line[0], end_of(bent_line))
  tap(tab, bend)
  tab.click("Parking")
  tap(tab, Spot { x: 87, y: 15 })
  tab.key_down("z")
  tab.key_repeat("z")
  tab.key_up("z")
  expect news(tab) == "Bay undone."
  tab.click("Undo")
  expect news(tab) == "Widening undone."
  redraw(tab)
  bollard = color_near(tab, bend, east: 1.9, south: -1.9)
  expect bollard.r > bollard.g + 60
  for words in ["Street undone.", nothing_to_undo] {
    tab.click("Undo")
    expect news(tab) == words
  }
}

test "Undo works at any pace, with any tool in hand" {
  set_time_limit(10m)
  tab = open_valley()
  for number in 1..=5 {
    tab.click(["Pause", "Play", "Hurry"][number % 3])
    tab.click("Street")
    drag(tab, Spot { x: 42, y: 2 }, Spot { x: 50, y: 2 })
    expect news(tab) == stranded_warning
    tab.press("{number}")
    tab.click("Undo")
    expect news(tab) == "Street undone."
    expect tab.texts(css(".tools [aria-pressed=true]")) == [tools.Tool.all[number - 1].label]
  }
}

test "Undo drops a line that the pointer or the keys are drawing" {
  set_time_limit(10m)
  (by_keys, has_work) = (each(true, false), each(true, false))
  tab = if has_work { open_with_short_street() } else { open_paused() }
  if by_keys {
    tab.press("e")
    steer(tab, 0, -6)
  } else {
    begin_drag(tab, Spot { x: 64, y: 24 }, Spot { x: 64, y: 16 })
  }

  tab.press("z")
  expect news(tab) == if has_work { "Street undone." } else { nothing_to_undo }
  if by_keys { tab.press("e") } else { tab.pointer_up() }
  tab.press("z")
  expect news(tab) == nothing_to_undo
}

test "a street with a saved lot stays until that's released, and the page says why" {
  set_time_limit(10m)
  tab = open_with_short_street()
  choose(tab, church_site, east_lot)
  tab.click("Undo")
  expect news(tab) == "A house has a lot there." and says(tab, saved)
  tab.click("Release")
  tab.click("Undo")
  expect news(tab) == "Street undone."
}

test "another town has nothing to undo" {
  set_time_limit(10m)
  tab = open_with_short_street()
  for control in ["Another town", "Start", "Undo"] { tab.click(control) }
  expect news(tab) == nothing_to_undo
}

test "Undo fits on a phone, clear of the other controls and of what it says" {
  set_time_limit(10m)
  tab = open_on_phone()
  tab.tap("Parking")
  touch(tab, Spot { x: 87, y: 15 })
  tab.tap("Look")
  if each(true, false) { touch(tab, church_site) }
  tab.tap("Undo")
  expect tab.is_visible("Bay undone.")
  for (width, height) in [(320, 568), (360, 640), (390, 800), (568, 320), (667, 375), (844, 390)] {
    tab.resize(width, height)
    box = tab.bounding_box("Undo")
    expect 0.0 <= box.x <= F64(width) - box.width and 0.0 <= box.y <= F64(height) - box.height
    boxes = tab.bounding_boxes(css("button, input, .foreman, .toasts [data-kind]"))
    expect boxes.filter(other => other.overlaps(box)) == [box]
    expect not tab.bounding_box(css(".tools")).overlaps(tab.bounding_box("Zoom in"))
  }
}

fn is_within(box: BoundingBox, outer: BoundingBox) -> Bool {
  outer.x <= box.x
    and box.x + box.width <= outer.x + outer.width
    and outer.y <= box.y
    and box.y + box.height <= outer.y + outer.height
}

// Every count and control is whole, on the screen, and clear of the others.
fn expect_all_whole(tab: BrowserTab, width: Int, height: Int) {
  screen = BoundingBox { x: 0.0, y: 0.0, width: F64(width), height: F64(height) }
  counts = tab.bounding_boxes(css(".progress li"))
  expect counts.size == 5 and counts.all(box => is_within(box, tab.bounding_box(css(".progress"))))
  for part in [".progress", ".surveyor", "header .panel:last-child", ".tools", ".foreman"] {
    expect not tab.overflows_horizontally(css(part))
  }

  controls = counts + tab.bounding_boxes(css("button, label"))
  panels = tab.bounding_boxes(css(".panel, main > :has(> [aria-label='Zoom in'])"))
  expect panels.size == 5
  for boxes in [controls, panels] {
    for box in boxes {
      expect is_within(box, screen) and boxes.filter(other => other.overlaps(box)) == [box]
    }
  }
}

fn play_to_three_digits(tab: BrowserTab) {
  tab.tap("Hurry")
  expect becomes_true(120s, () => tab.texts(css(".progress b"))[4].size == 3)
  tab.tap("Pause")
  expect tab.texts(css(".progress b"))[1].size == 3
}

test "on a narrow phone, every count and control is whole" {
  set_time_limit(10m)
  (width, height) = each((320, 568), (360, 640))
  tab = open_on_phone(width: width, height: height)
  expect_all_whole(tab, width, height)
  play_to_three_digits(tab)
  expect_all_whole(tab, width, height)
}

test "so they are in any window from 320 px up, whatever the foreman's panel holds" {
  set_time_limit(10m)
  tab = open_on_phone()
  var rng = random.new(1)

  // These are on each side of where the layout changes.
  widths = [320, 340, 360, 390, 399, 400, 600, 601, 980, 981]
    + List.filled_by(20, _ => 320 + rng.below(1000))

  // A house with a saved lot has the most buttons.
  steer(tab, short_line[0].x - 45, short_line[0].y - 25)
  tab.press("e")
  steer(tab, 0, 1 - short_line.size)
  tab.press("e")
  touch(tab, church_site)
  tab.tap("Choose lot")
  touch(tab, east_lot)
  expect tab.is_visible("Release")
  for is_later in [false, true] {
    if is_later {
      tab.tap("Close")
      play_to_three_digits(tab)
    }

    for (width, height) in widths.map(one => (one, 568)) + [(568, 320), (667, 375)] {
      tab.resize(width, height)
      expect_all_whole(tab, width, height)
    }
  }
}
