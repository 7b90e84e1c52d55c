// The panels on phones, and in windows of every width.
import random
import test_tabs { BoundingBox, BrowserTab, becomes_true, css }
import ../places { church_site, east_lot, hall_site, short_line }
import ../rules/spot { Spot }
import ../viewer { open_on_phone, says, steer, touch }

with test_tabs

test "Choose lot and Send first work on a phone, and the house's panel fits" {
  set_time_limit(10m)
  tab = open_on_phone()
  touch(tab, hall_site)
  tab.tap("Choose lot")
  touch(tab, Spot { x: 85, y: 15 })
  expect says(tab, "The town hall") and not says(tab, "Tap a staked lot")
  tab.tap("Send first")
  expect tab.is_checked("Send first")
  for control in ["Choose lot", "Send first", "Follow", "Close"] {
    box = tab.bounding_box(control)
    expect 0.0 <= box.x and box.x + box.width <= 390.0
  }
}

test "Undo fits on a phone, clear of the other controls and of what it says" {
  set_time_limit(10m)
  tab = open_on_phone()
  tab.tap("Parking")
  touch(tab, Spot { x: 87, y: 15 })
  tab.tap("Look")
  if each(true, false) { touch(tab, church_site) }
  tab.tap("Undo")
  expect tab.is_visible("Bay undone.")
  for (width, height) in [(320, 568), (360, 640), (390, 800), (568, 320), (667, 375), (844, 390)] {
    tab.resize(width, height)
    box = tab.bounding_box("Undo")
    expect 0.0 <= box.x <= F64(width) - box.width and 0.0 <= box.y <= F64(height) - box.height
    boxes = tab.bounding_boxes(css("button, input, .foreman, .toasts [data-kind]"))
    expect boxes.filter(other => other.overlaps(box)) == [box]
    expect not tab.bounding_box(css(".tools")).overlaps(tab.bounding_box("Zoom in"))
  }
}

fn is_within(box: BoundingBox, outer: BoundingBox) -> Bool {
  outer.x <= box.x
    and box.x + box.width <= outer.x + outer.width
    and outer.y <= box.y
    and box.y + box.height <= outer.y + outer.height
}

// Every count and control is whole, on the screen, and clear of the others.
fn expect_all_whole(tab: BrowserTab, width: Int, height: Int) {
  screen = BoundingBox { x: 0.0, y: 0.0, width: F64(width), height: F64(height) }
  counts = tab.bounding_boxes(css(".progress li"))
  expect counts.size == 5 and counts.all(box => is_within(box, tab.bounding_box(css(".progress"))))
  for part in [".progress", ".surveyor", "header .panel:last-child", ".tools", ".foreman"] {
    expect not tab.overflows_horizontally(css(part))
  }

  controls = counts + tab.bounding_boxes(css("button, label"))
  panels = tab.bounding_boxes(css(".panel, main > :has(> [aria-label='Zoom in'])"))
  expect panels.size == 5
  for boxes in [controls, panels] {
    for box in boxes {
      expect is_within(box, screen) and boxes.filter(other => other.overlaps(box)) == [box]
    }
  }
}

fn play_to_three_digits(tab: BrowserTab) {
  tab.tap("Hurry")
  expect becomes_true(120s, () => tab.texts(css(".progress b"))[4].size == 3)
  tab.tap("Pause")
  expect tab.texts(css(".progress b"))[1].size == 3
}

test "on a narrow phone, every count and control is whole" {
  set_time_limit(10m)
  (width, height) = each((320, 568), (360, 640))
  tab = open_on_phone(width: width, height: height)
  expect_all_whole(tab, width, height)
  play_to_three_digits(tab)
  expect_all_whole(tab, width, height)
}

test "every count and control is whole from 320 px up, whatever the foreman's panel holds" {
  set_time_limit(10m)
  tab = open_on_phone()
  var rng = random.new(1)

  // These are on each side of where the layout changes.
  widths = [320, 340, 360, 390, 399, 400, 600, 601, 980, 981]
    + List.filled_by(20, _ => 320 + rng.below(1000))

  // A house with a saved lot has the most buttons.
  steer(tab, short_line[0].x - 45, short_line[0].y - 25)
  tab.press("e")
  steer(tab, 0, 1 - short_line.size)
  tab.press("e")
  touch(tab, church_site)
  tab.tap("Choose lot")
  touch(tab, east_lot)
  expect tab.is_visible("Release")
  for is_later in [false, true] {
    if is_later {
      tab.tap("Close")
      play_to_three_digits(tab)
    }

    for (width, height) in widths.map(one => (one, 568)) + [(568, 320), (667, 375)] {
      tab.resize(width, height)
      expect_all_whole(tab, width, height)
    }
  }
}
