// The controls for the pace and for another town. The other panels are tested in page/.
import test_tabs { BrowserTab, css, open_tab, wait }
import ./viewer { open_paused }
import ./world { World }

with test_tabs

test "Pause stops the move, and Hurry runs it three times as fast" {
  set_time_limit(5m)
  tab = open_paused()
  wait(5s)
  var twin = World(1)
  expect tab.is_visible("{twin.town.houses.count(one => not one.has_moved)} to go")
  tab.click("Hurry")
  wait(2s)
  twin.advance(6.0)
  expect tab.is_visible("{twin.town.houses.count(one => not one.has_moved)} to go")
}

fn pace_of(tab: BrowserTab) -> List<Str> {
  ["Pause", "Play", "Hurry"].filter(label => tab.attribute(label, "aria-pressed") == "true")
}

test "H and P each switch to their own pace, or from that back to Play" {
  tab = open_tab("/")
  for (key, pace) in [
    ("h", "Hurry"), ("h", "Play"), ("p", "Pause"), ("h", "Hurry"), ("p", "Pause"), ("p", "Play"),
  ] {
    tab.press(key)
    expect pace_of(tab) == [pace]
  }
}

test "another town keeps the surveyor's switch and the tool in hand, but starts at Play" {
  set_time_limit(2m)
  tab = open_tab("/")
  for control in ["Surveyor", "Hurry", "Parking", "Another town", "Start"] { tab.click(control) }
  expect not tab.is_checked("Surveyor") and pace_of(tab) == ["Play"]
  expect tab.texts(css(".tools [aria-pressed=true]")) == ["Parking"]
  expect tab.is_visible("{World(2).town.houses.count(one => not one.has_moved)} to go")
}
