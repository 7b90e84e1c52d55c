// What the browser asks before a reload loses the town.
import test_tabs { open_tab }
import ../places { church_site, hall_site }
import ../rules/spot { Spot }
import ../viewer { choose, open_paused }

with test_tabs

test "the browser asks before a reload throws away the player's works" {
  set_time_limit(2m)
  tab = open_tab("/")
  tab.reload()
  expect tab.browser_messages() == []
  for key in ["5", "w", "w", "w", "w", "e"] { tab.press(key) }
  is_kept = each(true, false)
  if not is_kept {
    tab.click("Another town")
    tab.click("Start")
  }

  tab.reload()
  expect tab.browser_messages().has("Leave site?") == is_kept
}

test "the browser asks before a reload throws away a flag or a choice, unless that was refused" {
  set_time_limit(10m)
  tab = open_paused()
  (house, is_flagged) = each((hall_site, false), (church_site, false), (church_site, true))
  choose(tab, house, Spot { x: 85, y: 15 })
  if is_flagged { tab.click("Send first") }
  tab.reload()
  expect tab.browser_messages().has("Leave site?") == (house == hall_site or is_flagged)
}
