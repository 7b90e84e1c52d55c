// Undoing a work, on the page.
import test_tabs { BrowserTab, TestColor, css }
import ../places { bend, bent_line, church_site, east_lot }
import ../rules/land { end_of }
import ../rules/spot { Spot }
import ../tools
import ../viewer {
  begin_drag, choose, color_near, drag, is_green, is_sandy, lay_short_street, news, nothing_to_undo,
  open_paused, open_valley, open_with_short_street, redraw, says, steer, stranded_warning, tap,
}

with test_tabs

// The colors along the short street, and at the middle and the edge of each of its lots.
fn round_short_street(tab: BrowserTab) -> List<TestColor> {
  redraw(tab)
  var colors = List.filled_by(11, k => color_near(tab, Spot { x: 70, y: 14 + k }))
  for y in 15..=21 by 2 {
    for x in [69, 71] {
      colors += [0.0, 4.4].map(east => color_near(tab, Spot { x, y }, east: east))
    }
  }

  colors
}

test "Undo takes a street and its lots out of the picture, but none of the opening works" {
  set_time_limit(10m)
  tab = open_paused()
  tab.click("Undo")
  expect news(tab) == nothing_to_undo
  before = round_short_street(tab)
  lay_short_street(tab)
  laid = round_short_street(tab)
  expect laid[..10].all(color => not is_green(color)) and laid[11..] != before[11..]
  tab.click("Undo")
  expect news(tab) == "Street undone." and round_short_street(tab) == before
  expect is_green(before[3]) and is_sandy(before[10])
}

test "Z, Ctrl+Z and Cmd+Z undo, past a work that was refused and one that laid nothing" {
  set_time_limit(10m)
  tab = open_paused()
  tab.click("Road")
  drag(tab, Spot { x: 64, y: 24 }, Spot { x: 64, y: 8 })
  tab.click("Parking")
  tap(tab, Spot { x: 85, y: 15 })
  tab.click("Street")
  drag(tab, Spot { x: 60, y: 24 }, Spot { x: 68, y: 24 })
  tab.press("ctrl+shift+z")
  expect news(tab) == "That lot is taken."
  key = each("z", "ctrl+z", "meta+z")
  for words in ["Road undone.", nothing_to_undo] {
    tab.press_in("Surveyor", key)
    expect news(tab) == words
  }
}

test "each press of Undo takes back one work and names it, as does a key that's held" {
  set_time_limit(10m)
  tab = open_paused()
  drag(tab, bent_line[0], end_of(bent_line))
  tap(tab, bend)
  tab.click("Parking")
  tap(tab, Spot { x: 87, y: 15 })
  tab.key_down("z")
  tab.key_repeat("z")
  tab.key_up("z")
  expect news(tab) == "Bay undone."
  tab.click("Undo")
  expect news(tab) == "Widening undone."
  redraw(tab)
  bollard = color_near(tab, bend, east: 1.9, south: -1.9)
  expect bollard.r > bollard.g + 60
  for words in ["Street undone.", nothing_to_undo] {
    tab.click("Undo")
    expect news(tab) == words
  }
}

test "Undo works at any pace, with any tool in hand" {
  set_time_limit(10m)
  tab = open_valley()
  for number in 1..=5 {
    tab.click(["Pause", "Play", "Hurry"][number % 3])
    tab.click("Street")
    drag(tab, Spot { x: 42, y: 2 }, Spot { x: 50, y: 2 })
    expect news(tab) == stranded_warning
    tab.press("{number}")
    tab.click("Undo")
    expect news(tab) == "Street undone."
    expect tab.texts(css(".tools [aria-pressed=true]")) == [tools.Tool.all[number - 1].label]
  }
}

test "Undo drops a line that the pointer or the keys are drawing" {
  set_time_limit(10m)
  (by_keys, has_work) = (each(true, false), each(true, false))
  tab = if has_work { open_with_short_street() } else { open_paused() }
  if by_keys {
    tab.press("e")
    steer(tab, 0, -6)
  } else {
    begin_drag(tab, Spot { x: 64, y: 24 }, Spot { x: 64, y: 16 })
  }

  tab.press("z")
  expect news(tab) == if has_work { "Street undone." } else { nothing_to_undo }
  if by_keys { tab.press("e") } else { tab.pointer_up() }
  tab.press("z")
  expect news(tab) == nothing_to_undo
}

test "a street with a saved lot stays until that's released, and the page says why" {
  set_time_limit(10m)
  tab = open_with_short_street()
  choose(tab, church_site, east_lot)
  tab.click("Undo")
  expect news(tab) == "A house has a lot there." and says(tab, "A lot is saved for it.")
  tab.click("Release")
  tab.click("Undo")
  expect news(tab) == "Street undone."
}

test "another town has nothing to undo" {
  set_time_limit(10m)
  tab = open_with_short_street()
  for control in ["Another town", "Start", "Undo"] { tab.click(control) }
  expect news(tab) == nothing_to_undo
}
