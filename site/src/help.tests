import test_tabs { css, open_tab }

with test_tabs

test "keys choose tools and the pace, and open the help" {
  tab = open_tab("/")
  tab.press("5")
  tab.press("p")
  expect tab.attribute("Parking", "aria-pressed") == "true"
  expect tab.attribute("Pause", "aria-pressed") == "true"
  tab.press("?")
  expect tab.texts(css(".legend li")) == ["5 m", "6 m", "7 m", "8 m", "9 m", "10 m"]
}

test "the help explains Undo, Choose lot, Release and Send first" {
  tab = test_tabs.open_tab("/")
  tab.press("?")
  expect tab.texts(css(".help b"))[1..] == ["Undo", "Choose lot", "Release", "Send first"]
  expect tab.count(css(".help dt", text: "Undo the latest work")) == 2
}
